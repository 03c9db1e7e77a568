// One session's unfinished work: the snapshot that it sees, what it has read and what it will
// write.
import ./content { Content }
import ./field { Field, Name }
import ./history { History, Version, VersionId }

// Why a step was refused. A refused step changes nothing, except that a commit ends its
// transaction.
pub table Refusal | message: Str {
  not_open        | "no transaction is open"
  already_open    | "a transaction is already open"
  future          | "that moment hasn't come yet"
  no_value        | "there's no value to copy"
  conflict        | "another commit changed the same field first"
  stopped         | "an erasure stopped this transaction"
  nothing_held    | "the store holds no value of that person's"
}

// Where a value was found: in the history, or at a position in the transaction's own writes.
pub type Place = committed(VersionId) | pending(Size)

pub data Write { field: Field, content: Content, source: Place? = none }

pub type Transaction {
  pub readonly snapshot: Size,
  pub readonly values_read: Set<VersionId> = Set(),
  // One that's overwritten stays, since a copy may lead through it.
  pub readonly writes: List<Write> = [],
  latest_writes: Map<Field, Size> = Map(),
}
  claim every field: Field {
    @latest_writes.get(field) == @writes.find_last_where(write => write.field == field)
  }
  claim every position, write in @writes {
    has_known_source(write, @writes[..position], @values_read)
  }
  // A write is never changed, so a copy keeps its link.
  claim every method {
    (old @writes).is_prefix_of(@writes) and @snapshot == old @snapshot
  }
  // A read is never forgotten.
  claim every method {
    every id in old @values_read { @values_read.has(id) }
  }

// A copy holds a value. Its source is a version that was read, or an earlier write of that value.
spec fn has_known_source(write: Write, earlier: [Write], values_read: Set<VersionId>) -> Bool {
  source = write.source else return true
  write.content is :value(_) and match source {
    :committed(id) => values_read.has(id)
    :pending(position) => position < earlier.size and earlier[position].content == write.content
  }
}

pub fn Transaction.new(snapshot: Size) -> Transaction { Transaction { snapshot } }

// Whether this is where a transaction should find a field: at its own last write, or else at the
// latest version in its snapshot. If a moment is named, its own writes don't count.
pub spec fn Transaction.sees(
  self,
  history: History,
  field: Field,
  at: Size?,
  place: Place?,
) -> Bool {
  moment = at else @snapshot
  if at is none and @writes.find_last_where(write => write.field == field) is some(position) {
    place is some(:pending(found)) and found == position
  } else if moment > @snapshot or moment > history.now() {
    false
  } else if history.latest(field, moment) is some(id) {
    place is some(:committed(found)) and found == id
  } else {
    place is none
  }
}

pub spec fn Transaction.content_at(self, history: History, place: Place?) -> Content? {
  match try place {
    :committed(id) => history.versions.get(id)?.content
    :pending(position) => @writes.get(position)?.content
  }
}

// Whether a write is a copy of what the transaction sees in a field, and is linked to that.
pub spec fn Transaction.is_copy(
  self,
  history: History,
  from: Field,
  at: Size?,
  write: Write,
) -> Bool {
  @sees(history, from, at, write.source)
    and write.content is :value(_)
    and write.content == @content_at(history, write.source)
}

// Reads a field as the transaction sees it, or as it was at an earlier moment.
pub fn Transaction.get(edit self, history: History, field: Field, at: Size? = none) -> Content? {
  claim if succeeds { @has_noted(history, (old self).locate(history, field, at)) }

  claim every place: Place? {
    if (old self).sees(history, field, at, place) {
      succeeds and result == (old self).content_at(history, place)
    }
  }

  claim @writes == old @writes

  @read(history, try @locate(history, field, at))
}

pub fn Transaction.set(edit self, take field: Field, take value: Text) {
  @write(Write { field, content: :value(value) })
}

pub fn Transaction.delete(edit self, take field: Field) {
  @write(Write { field, content: :deleted })
}

pub fn Transaction.copy_value(edit self, history: History, from: Field, at: Size?, take to: Field) {
  claim if succeeds { @has_noted(history, (old self).locate(history, from, at)) }

  claim if succeeds {
    @writes.last() is some(write)
      and @writes == old @writes + [write]
      and write.field == old to
      and (old self).is_copy(history, from, at, write)
  } else {
    @writes == old @writes
  }

  source = @locate(history, from, at) else fail Refusal.no_value
  content = @read(history, source)
  if content is not :value(_) { fail Refusal.no_value }
  @write(Write { field: to, content, source })
}

// The first of two overlapping transactions to commit a field wins.
pub fn Transaction.has_conflict(self, history: History) -> Bool {
  claim result == any write in @writes { history.is_written_after(write.field, @snapshot) }

  @latest_writes.any((field, _) => history.has_changed(field, since: @snapshot))
}

// Whether the transaction could write the person's values back, given that they've just been erased
// from this history.
pub fn Transaction.must_stop(self, history: History, person: Name) -> Bool {
  @values_read.any(id => history.versions[id].content is :erased)
    or @writes.any(write => write.field.owner == person)
}

// Returns the writes as versions, the first of which will get this id.
pub fn Transaction.versions(self, first_id: VersionId) -> List<Version> {
  @writes.map(write => Version {
    field: write.field,
    content: write.content,
    source: write.source.map(source => match source {
      :committed(id) => id
      :pending(position) => first_id + position
    }),
  })
}

fn Transaction.locate(self, history: History, field: Field, at: Size?) -> Place? {
  claim if succeeds { @sees(history, field, at, result) }
  claim fails == (at is some(moment) and moment > @snapshot)

  if at is none and @latest_writes.get(field) is some(position) { return :pending(position) }
  moment = at else @snapshot
  if moment > @snapshot { fail Refusal.future }
  :committed(try history.find(field, moment))
}

// Every value that a transaction sees comes through here, so that an erasure can tell who has seen
// it.
fn Transaction.read(edit self, history: History, place: Place) -> Content {
  match place {
    :pending(position) => @writes[position].content
    :committed(id) => {
      content = history.versions[id].content
      if content is :value(_) { @values_read.add(id) }
      content
    }
  }
}

// If a committed value is at this place, it's among those that the transaction has read.
pub spec fn Transaction.has_noted(self, history: History, place: Place?) -> Bool {
  if place is some(:committed(id))
      and id < history.versions.size
      and history.versions[id].content is :value(_) {
    @values_read.has(id)
  }
}

fn Transaction.write(edit self, take write: Write) {
  proved require has_known_source(write, @writes, @values_read)

  @latest_writes[write.field] = @writes.size
  @writes.push(write)
}
