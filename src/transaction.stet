// One session's unfinished work: the snapshot that it sees, what it has read and what it will
// write.
import ./content { Content, Part }
import ./field { Field, Lookup, Name }
import ./history { History, Link, Version, VersionId }
import ./refusal { Refusal }
import ./savepoints { Savepoints }
import ./template { Piece }

part transaction/composing, transaction/reading, transaction/rollback

// Where a value was found: in the history, or at a position in the transaction's own writes.
pub type Place = committed(VersionId) | pending(Size)

// One part of the value at a place.
pub data PartPlace { place: Place, part: Size }

// A version to be, whose sources may not have their ids yet. Version says why there are both
// `source` and `links`.
pub data Write {
  field: Field,
  content: Content,
  source: Place? = none,
  links: List<PartPlace?> = [],
}

pub spec fn Write.link_of(self, part: Size) -> PartPlace? {
  if @source is some(place) { PartPlace { place, part } } else { try @links.get(part) }
}

pub type Transaction {
  pub readonly snapshot: Size,
  pub readonly values_read: Set<VersionId> = Set(),
  // One that's overwritten stays, since a copy may lead through it.
  pub readonly writes: List<Write> = [],
  latest_writes: Map<Field, Size> = Map(),
  previous_writes: List<Size?> = [],  // For each write, the one before it to the same field.
  pub readonly savepoints: Savepoints = Savepoints.new(),
  // The owners of the writes that were taken back, whose erasure still stops the transaction.
  owners_taken_back: Set<Name> = Set(),
}
  claim every field: Field {
    @latest_writes.get(field) == @writes.find_last_where(write => write.field == field)
  }
  claim @previous_writes.size == @writes.size
  claim every position, write in @writes {
    @previous_writes[position]
      == @writes[..position].find_last_where(each => each.field == write.field)
  }
  claim every position, write in @writes {
    has_known_source(write, @writes[..position], @values_read)
      and has_known_links(write, @writes[..position], @values_read)
  }
  // The savepoints are places among the writes, in order.
  claim every _, mark in @savepoints.marks {
    mark.write_count <= @writes.size and every _, other in @savepoints.marks {
      if other.rank <= mark.rank { other.write_count <= mark.write_count }
    }
  }
  claim every method { @snapshot == old @snapshot }
  // A write is never changed, so a copy keeps its link.
  claim every method except [roll_back_to] { (old @writes).is_prefix_of(@writes) }
  claim every method except [roll_back_to] { identical(@owners_taken_back, old @owners_taken_back) }
  claim every method except [mark_savepoint, roll_back_to] {
    identical(@savepoints, old @savepoints)
  }
  // A read is never forgotten.
  claim every method {
    every id in old @values_read { @values_read.has(id) }
  }

pub fn Transaction.new(snapshot: Size) -> Transaction { Transaction { snapshot } }

pub fn Transaction.set(edit self, take field: Field, take value: Text) {
  @write(Write { field, content: :value(value) })
}

pub fn Transaction.delete(edit self, take field: Field) {
  @write(Write { field, content: :deleted })
}

pub fn Transaction.copy_value(edit self, history: History, from: Field, at: Size?, take to: Field) {
  claim if succeeds { @has_noted(history, (old self).locate(history, from, at)) }

  claim if succeeds {
    @writes.last() is some(write)
      and @writes == old @writes + [write]
      and write.field == old to
      and (old self).is_copy(history, from, at, write)
  } else {
    @writes == old @writes
  }

  source = @locate_value(history, from, at)
  content = @read(history, source)
  @write(Write { field: to, content, source })
}

fn Transaction.write(edit self, take write: Write) {
  proved require has_known_source(write, @writes, @values_read)
  proved require has_known_links(write, @writes, @values_read)

  @previous_writes.push(@latest_writes.put(write.field, @writes.size))
  @writes.push(write)
}

// The first of two overlapping transactions to commit a field wins.
pub fn Transaction.has_conflict(self, history: History) -> Bool {
  claim result == any write in @writes { history.is_written_after(write.field, @snapshot) }

  @latest_writes.any((field, _) => history.has_changed(field, since: @snapshot))
}

// Whether the transaction could write the person's values back, given that they've just been erased
// from these versions.
pub fn Transaction.must_stop(self, blanked: Set<VersionId>, person: Name) -> Bool {
  @values_read.any(id => blanked.has(id))
    or @writes.any(write => write.field.owner == person)
    or @owners_taken_back.has(person)
}

// Returns the writes as versions, the first of which will get this id.
pub fn Transaction.versions(self, first_id: VersionId) -> List<Version> {
  @writes.map(write => Version {
    field: write.field,
    content: write.content,
    source: write.source.map(source => source.id(first_id)),
    links: write.links.map(link => link.map(from => {
      Link { version: from.place.id(first_id), part: from.part }
    })),
  })
}

fn Place.id(self, first_id: VersionId) -> VersionId {
  match self {
    :committed(id) => id
    :pending(position) => first_id + position
  }
}

// A copy holds a value. Its source is a version that was read, or an earlier write of that value.
spec fn has_known_source(write: Write, earlier: [Write], values_read: Set<VersionId>) -> Bool {
  source = write.source else return true
  write.content.has_value() and match source {
    :committed(id) => values_read.has(id)
    :pending(position) => position < earlier.size and earlier[position].content == write.content
  }
}

// The same goes for the source of each part that was filled in.
spec fn has_known_links(write: Write, earlier: [Write], values_read: Set<VersionId>) -> Bool {
  every part, link in write.links {
    if link is some(from) {
      match from.place {
        :committed(id) => values_read.has(id)
        :pending(position) => position < earlier.size
          and earlier[position].content.text_of(from.part) == write.content.text_of(part)
      }
    }
  }
}

// Whether each part that was filled in from a committed version is as that version has it.
pub spec fn Write.matches_links(self, history: History) -> Bool {
  every part, link in @links {
    if link is some(from) and from.place is :committed(id) {
      id < history.versions.size
        and history.versions[id].content.text_of(from.part) == @content.text_of(part)
    }
  }
}

// Whether a write is a copy of what the transaction sees in a field, and is linked to that.
pub spec fn Transaction.is_copy(
  self,
  history: History,
  from: Field,
  at: Size?,
  write: Write,
) -> Bool {
  @sees(history, from, at, write.source)
    and write.content.has_value()
    and write.content == @content_at(history, write.source)
}
