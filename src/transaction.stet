// One session's unfinished work: the snapshot that it sees, what it has read and what it will
// write.
import ./content { Content, Part }
import ./field { Field, Lookup, Name }
import ./history { History, Link, Version, VersionId }
import ./template { Piece }

// These limit what `compose` builds.
const max_bytes = 1_000_000
const max_parts = 1000

// Why a step was refused. A refused step changes nothing, except that a commit ends its
// transaction.
pub table Refusal | message: Str {
  not_open        | "no transaction is open"
  already_open    | "a transaction is already open"
  future          | "that moment hasn't come yet"
  no_value        | "there's no value to copy"
  too_large       | "the value would be too large"
  conflict        | "another commit changed the same field first"
  stopped         | "an erasure stopped this transaction"
  nothing_held    | "the store holds no value of that person's"
}

// Where a value was found: in the history, or at a position in the transaction's own writes.
pub type Place = committed(VersionId) | pending(Size)

// One part of the value at a place.
pub data PartPlace { place: Place, part: Size }

// A version to be, whose sources may not have their ids yet.
pub data Write {
  field: Field,
  content: Content,
  source: Place? = none,
  links: List<PartPlace?> = [],
}

// A part of a value that's being composed, and where it was taken from.
pub data Filling { part: Part, link: PartPlace? = none }

pub type Transaction {
  pub readonly snapshot: Size,
  pub readonly values_read: Set<VersionId> = Set(),
  // One that's overwritten stays, since a copy may lead through it.
  pub readonly writes: List<Write> = [],
  latest_writes: Map<Field, Size> = Map(),
}
  claim every field: Field {
    @latest_writes.get(field) == @writes.find_last_where(write => write.field == field)
  }
  claim every position, write in @writes {
    has_known_source(write, @writes[..position], @values_read)
      and has_known_links(write, @writes[..position], @values_read)
  }
  // A write is never changed, so a copy keeps its link.
  claim every method {
    (old @writes).is_prefix_of(@writes) and @snapshot == old @snapshot
  }
  // A read is never forgotten.
  claim every method {
    every id in old @values_read { @values_read.has(id) }
  }

// A copy holds a value. Its source is a version that was read, or an earlier write of that value.
spec fn has_known_source(write: Write, earlier: [Write], values_read: Set<VersionId>) -> Bool {
  source = write.source else return true
  write.content.has_value() and match source {
    :committed(id) => values_read.has(id)
    :pending(position) => position < earlier.size and earlier[position].content == write.content
  }
}

// The same goes for the source of each part that was filled in.
spec fn has_known_links(write: Write, earlier: [Write], values_read: Set<VersionId>) -> Bool {
  every part, link in write.links {
    if link is some(from) {
      match from.place {
        :committed(id) => values_read.has(id)
        :pending(position) => position < earlier.size
          and earlier[position].content.text_of(from.part) == write.content.text_of(part)
      }
    }
  }
}

pub fn Transaction.new(snapshot: Size) -> Transaction { Transaction { snapshot } }

// Whether this is where a transaction should find a field: at its own last write, or else at the
// latest version in its snapshot. If a moment is named, its own writes don't count.
pub spec fn Transaction.sees(
  self,
  history: History,
  field: Field,
  at: Size?,
  place: Place?,
) -> Bool {
  moment = at else @snapshot
  if at is none and @writes.find_last_where(write => write.field == field) is some(position) {
    place is some(:pending(found)) and found == position
  } else if moment > @snapshot or moment > history.now() {
    false
  } else if history.latest(field, moment) is some(id) {
    place is some(:committed(found)) and found == id
  } else {
    place is none
  }
}

pub spec fn Transaction.content_at(self, history: History, place: Place?) -> Content? {
  match try place {
    :committed(id) => history.versions.get(id)?.content
    :pending(position) => @writes.get(position)?.content
  }
}

// Whether a write is a copy of what the transaction sees in a field, and is linked to that.
pub spec fn Transaction.is_copy(
  self,
  history: History,
  from: Field,
  at: Size?,
  write: Write,
) -> Bool {
  @sees(history, from, at, write.source)
    and write.content.has_value()
    and write.content == @content_at(history, write.source)
}

// Reads a field as the transaction sees it, or as it was at an earlier moment.
pub fn Transaction.get(edit self, history: History, field: Field, at: Size? = none) -> Content? {
  claim if succeeds { @has_noted(history, (old self).locate(history, field, at)) }

  claim every place: Place? {
    if (old self).sees(history, field, at, place) {
      succeeds and result == (old self).content_at(history, place)
    }
  }

  claim @writes == old @writes

  @read(history, try @locate(history, field, at))
}

pub fn Transaction.set(edit self, take field: Field, take value: Text) {
  @write(Write { field, content: :value(value) })
}

pub fn Transaction.delete(edit self, take field: Field) {
  @write(Write { field, content: :deleted })
}

pub fn Transaction.copy_value(edit self, history: History, from: Field, at: Size?, take to: Field) {
  claim if succeeds { @has_noted(history, (old self).locate(history, from, at)) }

  claim if succeeds {
    @writes.last() is some(write)
      and @writes == old @writes + [write]
      and write.field == old to
      and (old self).is_copy(history, from, at, write)
  } else {
    @writes == old @writes
  }

  source = @locate_value(history, from, at)
  content = @read(history, source)
  @write(Write { field: to, content, source })
}

pub fn Transaction.compose(edit self, history: History, take field: Field, template: [Piece]) {
  sources = @locate_references(history, template)
  fillings = @fill(history, template)
  if template is [:text(text)] { return @set(field, text) }

  // Nothing counts as a read until the line can't be refused.
  for source in sources { @note_read(history, source) }
  content = Content.parts(fillings.map(filling => filling.part))
  @write(Write { field, content, links: fillings.map(filling => filling.link) })
}

fn Transaction.locate_references(self, history: History, template: [Piece]) -> List<Place> {
  var places = List<Place>()
  for piece in template {
    if piece is :reference(from) { places.push(@locate_value(history, from.field, from.at)) }
  }

  places
}

// It gives up as soon as it's over a limit, since a short template can name a great deal of text.
fn Transaction.fill(self, history: History, template: [Piece]) -> List<Filling> {
  var fillings = List<Filling>(), bytes = 0
  for piece in template {
    added = @fill_piece(history, piece)
    bytes += added.sum(filling => filling.part.byte_count())
    fillings.append(added)
    if bytes > max_bytes or fillings.size > max_parts { fail Refusal.too_large }
  }

  fillings
}

fn Transaction.fill_piece(self, history: History, piece: Piece) -> List<Filling> {
  match piece {
    :text(text) => [Filling { part: :kept(text) }]
    :reference(from) => {
      place = @locate_value(history, from.field, from.at)
      content = @peek(history, place)
      List.filled_by(content.part_count(), part => {
        Filling { part: content.part_at(part), link: PartPlace { place, part } }
      })
    }
  }
}

// The first of two overlapping transactions to commit a field wins.
pub fn Transaction.has_conflict(self, history: History) -> Bool {
  claim result == any write in @writes { history.is_written_after(write.field, @snapshot) }

  @latest_writes.any((field, _) => history.has_changed(field, since: @snapshot))
}

// Whether the transaction could write the person's values back, given that they've just been erased
// from these versions.
pub fn Transaction.must_stop(self, blanked: Set<VersionId>, person: Name) -> Bool {
  @values_read.any(id => blanked.has(id)) or @writes.any(write => write.field.owner == person)
}

// Returns the writes as versions, the first of which will get this id.
pub fn Transaction.versions(self, first_id: VersionId) -> List<Version> {
  @writes.map(write => Version {
    field: write.field,
    content: write.content,
    source: write.source.map(source => source.id(first_id)),
    links: write.links.map(link => link.map(from => {
      Link { version: from.place.id(first_id), part: from.part }
    })),
  })
}

fn Place.id(self, first_id: VersionId) -> VersionId {
  match self {
    :committed(id) => id
    :pending(position) => first_id + position
  }
}

fn Transaction.locate(self, history: History, field: Field, at: Size?) -> Place? {
  claim if succeeds { @sees(history, field, at, result) }
  claim fails == (at is some(moment) and moment > @snapshot)

  if at is none and @latest_writes.get(field) is some(position) { return :pending(position) }
  moment = at else @snapshot
  if moment > @snapshot { fail Refusal.future }
  :committed(try history.find(field, moment))
}

// Finds something to copy or to fill in.
fn Transaction.locate_value(self, history: History, field: Field, at: Size?) -> Place {
  place = @locate(history, field, at) else fail Refusal.no_value
  if not @peek(history, place).has_value() { fail Refusal.no_value }
  place
}

fn Transaction.peek(self, history: History, place: Place) -> read Content {
  match place {
    :pending(position) => @writes[position].content
    :committed(id) => history.versions[id].content
  }
}

fn Transaction.read(edit self, history: History, place: Place) -> Content {
  @note_read(history, place)
  @peek(history, place)
}

// Every value that a transaction shows or uses is noted, so that an erasure can tell who has seen
// it.
fn Transaction.note_read(edit self, history: History, place: Place) {
  if place is :committed(id) and history.versions[id].content.has_value() { @values_read.add(id) }
}

// If a committed value is at this place, it's among those that the transaction has read.
pub spec fn Transaction.has_noted(self, history: History, place: Place?) -> Bool {
  if place is some(:committed(id))
      and id < history.versions.size
      and history.versions[id].content.has_value() {
    @values_read.has(id)
  }
}

fn Transaction.write(edit self, take write: Write) {
  proved require has_known_source(write, @writes, @values_read)
  proved require has_known_links(write, @writes, @values_read)

  @latest_writes[write.field] = @writes.size
  @writes.push(write)
}
