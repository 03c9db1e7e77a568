// One session's unfinished work: the snapshot that it sees, what it has read and what it will
// write.
import ./content { Content, Part }
import ./field { Field, Lookup, Name }
import ./history { History, Link, Version, VersionId }
import ./savepoints { Savepoints }
import ./template { Piece }

// These limit what `compose` builds.
const max_bytes = 1_000_000
const max_parts = 1000

// Why a step was refused. A refused step changes nothing, except that a commit ends its
// transaction.
pub table Refusal | message: Str {
  not_open        | "no transaction is open"
  already_open    | "a transaction is already open"
  future          | "that moment hasn't come yet"
  no_value        | "there's no value to copy"
  too_large       | "the value would be too large"
  no_savepoint    | "there's no such savepoint"
  conflict        | "another commit changed the same field first"
  stopped         | "an erasure stopped this transaction"
  nothing_held    | "the store holds no value of that person's"
}

// Where a value was found: in the history, or at a position in the transaction's own writes.
pub type Place = committed(VersionId) | pending(Size)

// One part of the value at a place.
pub data PartPlace { place: Place, part: Size }

// A version to be, whose sources may not have their ids yet.
pub data Write {
  field: Field,
  content: Content,
  source: Place? = none,
  links: List<PartPlace?> = [],
}

pub spec fn Write.link_of(self, part: Size) -> PartPlace? {
  if @source is some(place) { PartPlace { place, part } } else { try @links.get(part) }
}

// A part of a value that's being composed, and where it was taken from.
pub data Filling { part: Part, link: PartPlace? = none }

pub type Transaction {
  pub readonly snapshot: Size,
  pub readonly values_read: Set<VersionId> = Set(),
  // One that's overwritten stays, since a copy may lead through it.
  pub readonly writes: List<Write> = [],
  latest_writes: Map<Field, Size> = Map(),
  previous_writes: List<Size?> = [],  // For each write, the one before it to the same field.
  pub readonly savepoints: Savepoints = Savepoints.new(),
  // The owners of the writes that were taken back, whose erasure still stops the transaction.
  owners_taken_back: Set<Name> = Set(),
}
  claim every field: Field {
    @latest_writes.get(field) == @writes.find_last_where(write => write.field == field)
  }
  claim @previous_writes.size == @writes.size
  claim every position, write in @writes {
    @previous_writes[position]
      == @writes[..position].find_last_where(each => each.field == write.field)
  }
  claim every position, write in @writes {
    has_known_source(write, @writes[..position], @values_read)
      and has_known_links(write, @writes[..position], @values_read)
  }
  // The savepoints are places among the writes, in order.
  claim every _, mark in @savepoints.marks {
    mark.write_count <= @writes.size and every _, other in @savepoints.marks {
      if other.rank <= mark.rank { other.write_count <= mark.write_count }
    }
  }
  claim every method { @snapshot == old @snapshot }
  // A write is never changed, so a copy keeps its link.
  claim every method except [roll_back_to] { (old @writes).is_prefix_of(@writes) }
  claim every method except [roll_back_to] { identical(@owners_taken_back, old @owners_taken_back) }
  claim every method except [mark_savepoint, roll_back_to] {
    identical(@savepoints, old @savepoints)
  }
  // A read is never forgotten.
  claim every method {
    every id in old @values_read { @values_read.has(id) }
  }

// A copy holds a value. Its source is a version that was read, or an earlier write of that value.
spec fn has_known_source(write: Write, earlier: [Write], values_read: Set<VersionId>) -> Bool {
  source = write.source else return true
  write.content.has_value() and match source {
    :committed(id) => values_read.has(id)
    :pending(position) => position < earlier.size and earlier[position].content == write.content
  }
}

// The same goes for the source of each part that was filled in.
spec fn has_known_links(write: Write, earlier: [Write], values_read: Set<VersionId>) -> Bool {
  every part, link in write.links {
    if link is some(from) {
      match from.place {
        :committed(id) => values_read.has(id)
        :pending(position) => position < earlier.size
          and earlier[position].content.text_of(from.part) == write.content.text_of(part)
      }
    }
  }
}

// Whether each part that was filled in from a committed version is as that version has it.
pub spec fn Write.matches_links(self, history: History) -> Bool {
  every part, link in @links {
    if link is some(from) and from.place is :committed(id) {
      id < history.versions.size
        and history.versions[id].content.text_of(from.part) == @content.text_of(part)
    }
  }
}

pub fn Transaction.new(snapshot: Size) -> Transaction { Transaction { snapshot } }

// Whether this is where a transaction should find a field: at its own last write, or else at the
// latest version in its snapshot. If a moment is named, its own writes don't count.
pub spec fn Transaction.sees(
  self,
  history: History,
  field: Field,
  at: Size?,
  place: Place?,
) -> Bool {
  moment = at else @snapshot
  if at is none and @writes.find_last_where(write => write.field == field) is some(position) {
    place is some(:pending(found)) and found == position
  } else if moment > @snapshot or moment > history.now() {
    false
  } else if history.latest(field, moment) is some(id) {
    place is some(:committed(found)) and found == id
  } else {
    place is none
  }
}

pub spec fn Transaction.content_at(self, history: History, place: Place?) -> Content? {
  match try place {
    :committed(id) => history.versions.get(id)?.content
    :pending(position) => @writes.get(position)?.content
  }
}

// Whether a write is a copy of what the transaction sees in a field, and is linked to that.
pub spec fn Transaction.is_copy(
  self,
  history: History,
  from: Field,
  at: Size?,
  write: Write,
) -> Bool {
  @sees(history, from, at, write.source)
    and write.content.has_value()
    and write.content == @content_at(history, write.source)
}

// The place that the transaction sees, or none if there's none to see.
pub spec fn Transaction.place_of(self, history: History, from: Lookup) -> Place? {
  claim every place: Place {
    (result == place) == @sees(history, from.field, from.at, place)
  }

  own = @writes.find_last_where(write => write.field == from.field)
  if from.at is none and own is some(position) { return :pending(position) }
  moment = from.at else @snapshot
  if moment > @snapshot or moment > history.now() { return none }
  :committed(try history.latest(from.field, moment))
}

// Why a piece of a template can't be filled in, if it can't.
pub spec fn Transaction.piece_refusal(self, history: History, piece: Piece) -> Refusal? {
  :reference(from) = piece else return none
  if from.at is some(moment) and moment > @snapshot { return :future }
  content = @content_at(history, @place_of(history, from)) else return :no_value
  if content.has_value() { none } else { :no_value }
}

// A text is one part. A reference brings all the parts of its value, each linked to its original.
pub spec fn Transaction.piece_fillings(self, history: History, piece: Piece) -> [Filling] {
  match piece {
    :text(text) => [Filling { part: :kept(text) }]
    :reference(from) => {
      place = @place_of(history, from) else return []
      content = @content_at(history, place) else return []
      row = content.row()
      range_list(0, row.size)
        .map(part => Filling { part: row[part], link: PartPlace { place, part } })
    }
  }
}

pub spec fn Transaction.fillings(self, history: History, template: [Piece]) -> [Filling] {
  template.flat_map(piece => @piece_fillings(history, piece))
}

pub spec fn is_too_large(fillings: [Filling]) -> Bool {
  fillings.size > 1000 or fillings.sum(filling => filling.part.byte_count()) > 1_000_000
}

// The leftmost reference that can't be copied comes first, and then the size.
pub spec fn Transaction.template_refusal(self, history: History, template: [Piece]) -> Refusal? {
  if template.find_where(piece => @piece_refusal(history, piece) is not none) is some(leftmost) {
    return @piece_refusal(history, template[leftmost])
  }

  if is_too_large(@fillings(history, template)) { :too_large } else { none }
}

// Whether a write has just these parts, with these links.
pub spec fn Write.is_made_of(self, fillings: [Filling]) -> Bool {
  @source is none
    and @content.row() == fillings.map(filling => filling.part)
    and every part, filling in fillings { @link_of(part) == filling.link }
}

// Whether one of a template's references is to this place.
pub spec fn Transaction.refers_to(self, history: History, template: [Piece], place: Place) -> Bool {
  any piece in template {
    piece is :reference(from) and @place_of(history, from) == place
  }
}

// Reads a field as the transaction sees it, or as it was at an earlier moment.
pub fn Transaction.get(edit self, history: History, field: Field, at: Size? = none) -> Content? {
  claim if succeeds { @has_noted(history, (old self).locate(history, field, at)) }

  claim every place: Place? {
    if (old self).sees(history, field, at, place) {
      succeeds and result == (old self).content_at(history, place)
    }
  }

  claim @writes == old @writes

  @read(history, try @locate(history, field, at))
}

pub fn Transaction.set(edit self, take field: Field, take value: Text) {
  @write(Write { field, content: :value(value) })
}

pub fn Transaction.delete(edit self, take field: Field) {
  @write(Write { field, content: :deleted })
}

pub fn Transaction.copy_value(edit self, history: History, from: Field, at: Size?, take to: Field) {
  claim if succeeds { @has_noted(history, (old self).locate(history, from, at)) }

  claim if succeeds {
    @writes.last() is some(write)
      and @writes == old @writes + [write]
      and write.field == old to
      and (old self).is_copy(history, from, at, write)
  } else {
    @writes == old @writes
  }

  source = @locate_value(history, from, at)
  content = @read(history, source)
  @write(Write { field: to, content, source })
}

pub fn Transaction.compose(edit self, history: History, take field: Field, template: [Piece]) {
  spec was = old self
  claim if was.template_refusal(history, template) is some(refusal) {
    fails Refusal(given) and given == refusal and identical(self, was)
  } else {
    succeeds
  }

  claim if succeeds {
    @writes.last() is some(write)
      and @writes == was.writes + [write]
      and write.field == old field
      and write.is_made_of(was.fillings(history, template))
      and write.matches_links(history)
  }

  claim every id: VersionId {
    if succeeds {
      @values_read.has(id)
        == (was.values_read.has(id) or was.refers_to(history, template, :committed(id)))
    }
  }

  sources = @locate_references(history, template)
  fillings = @fill(history, template)
  if template is [:text(text)] { return @set(field, text) }

  // Nothing counts as a read until the line can't be refused.
  @note_reads(history, sources)
  content = Content.parts(fillings.map(filling => filling.part))
  @write(Write { field, content, links: fillings.map(filling => filling.link) })
}

fn Transaction.locate_references(self, history: History, template: [Piece]) -> List<Place> {
  claim if template.find_where(piece => @piece_refusal(history, piece) is not none)
      is some(leftmost) {
    fails Refusal(given) and given == @piece_refusal(history, template[leftmost])
  } else {
    succeeds
  }

  claim every place: Place {
    if succeeds { result.has(place) == @refers_to(history, template, place) }
  }

  var places = List<Place>()
  for piece in template {
    if piece is :reference(from) { places.push(@locate_value(history, from.field, from.at)) }
  }

  places
}

// It gives up as soon as it's over a limit, since a short template can name a great deal of text.
fn Transaction.fill(self, history: History, template: [Piece]) -> List<Filling> {
  proved require every piece in template { @piece_refusal(history, piece) is none }

  claim if is_too_large(@fillings(history, template)) {
    fails Refusal.too_large
  } else {
    succeeds and result == @fillings(history, template)
  }

  claim if succeeds {
    every filling in result {
      @is_true_to_source(history, filling)
        and if filling.link is some(from) { @refers_to(history, template, from.place) }
    }
  }

  var fillings = List<Filling>(), bytes = 0
  for done, piece in template {
    invariant fillings == @fillings(history, template[..done]) and not is_too_large(fillings)
    invariant bytes == fillings.sum(filling => filling.part.byte_count())

    added = @fill_piece(history, piece)
    bytes += added.sum(filling => filling.part.byte_count())
    fillings.append(added)
    prove @fillings(history, template) == fillings + @fillings(history, template[done + 1..])
    if bytes > max_bytes or fillings.size > max_parts { fail Refusal.too_large }
  }

  fillings
}

fn Transaction.fill_piece(self, history: History, piece: Piece) -> List<Filling> {
  proved require @piece_refusal(history, piece) is none

  claim succeeds and result == @piece_fillings(history, piece)
  claim if succeeds {
    every filling in result {
      @is_true_to_source(history, filling)
        and if filling.link is some(link) {
          piece is :reference(from) and @place_of(history, from) == link.place
        }
    }
  }

  match piece {
    :text(text) => [Filling { part: :kept(text) }]
    :reference(from) => {
      place = @locate_value(history, from.field, from.at)
      content = @peek(history, place)
      List.filled_by(content.part_count(), part => {
        Filling { part: content.part_at(part), link: PartPlace { place, part } }
      })
    }
  }
}

// The writes that the transaction had at a savepoint, if that name is marked.
pub spec fn Transaction.writes_at(self, name: Name) -> [Write]? {
  @writes[..(try @savepoints.marks.get(name)).write_count]
}

// Whether it has ever written to one of the person's fields, even if it took that back.
pub spec fn Transaction.has_written_to(self, person: Name) -> Bool {
  (any write in @writes { write.field.owner == person }) or @owners_taken_back.has(person)
}

pub fn Transaction.mark_savepoint(edit self, name: Name) { @savepoints.mark(name, @writes.size) }

// Takes back the writes since a savepoint. Reads stay, since the session has seen those values.
pub fn Transaction.roll_back_to(edit self, name: Name) {
  spec was = old self
  claim if was.writes_at(name) is some(marked) {
    succeeds and @writes == marked and @savepoints.drops_marks_after(was.savepoints, name)
  } else {
    fails Refusal.no_savepoint and identical(self, was)
  }

  claim identical(@values_read, was.values_read)
  claim every person: Name { @has_written_to(person) == was.has_written_to(person) }

  write_count = @savepoints.return_to(name) else fail Refusal.no_savepoint
  for position in reverse write_count..@writes.size {
    invariant every each: Field {
      @latest_writes.get(each) == @writes[..position].find_last_where(write => write.field == each)
    }

    invariant every person: Name {
      @owners_taken_back.has(person)
        == (was.owners_taken_back.has(person)
          or any done in position..@writes.size { @writes[done].field.owner == person })
    }

    field = @writes[position].field
    @owners_taken_back.add(field.owner)
    match @previous_writes[position] {
      some(previous) => @latest_writes[field] = previous
      none => @latest_writes.swap_remove(field)
    }
  }

  @writes.truncate(write_count)
  @previous_writes.truncate(write_count)
}

// The first of two overlapping transactions to commit a field wins.
pub fn Transaction.has_conflict(self, history: History) -> Bool {
  claim result == any write in @writes { history.is_written_after(write.field, @snapshot) }

  @latest_writes.any((field, _) => history.has_changed(field, since: @snapshot))
}

// Whether the transaction could write the person's values back, given that they've just been erased
// from these versions.
pub fn Transaction.must_stop(self, blanked: Set<VersionId>, person: Name) -> Bool {
  @values_read.any(id => blanked.has(id))
    or @writes.any(write => write.field.owner == person)
    or @owners_taken_back.has(person)
}

// Returns the writes as versions, the first of which will get this id.
pub fn Transaction.versions(self, first_id: VersionId) -> List<Version> {
  @writes.map(write => Version {
    field: write.field,
    content: write.content,
    source: write.source.map(source => source.id(first_id)),
    links: write.links.map(link => link.map(from => {
      Link { version: from.place.id(first_id), part: from.part }
    })),
  })
}

fn Place.id(self, first_id: VersionId) -> VersionId {
  match self {
    :committed(id) => id
    :pending(position) => first_id + position
  }
}

fn Transaction.locate(self, history: History, field: Field, at: Size?) -> Place? {
  claim if succeeds { @sees(history, field, at, result) }
  claim fails == (at is some(moment) and moment > @snapshot)

  if at is none and @latest_writes.get(field) is some(position) { return :pending(position) }
  moment = at else @snapshot
  if moment > @snapshot { fail Refusal.future }
  :committed(try history.find(field, moment))
}

spec fn Transaction.is_true_to_source(self, history: History, filling: Filling) -> Bool {
  from = filling.link else return true
  @content_at(history, from.place) is some(content)
    and content.has_value()
    and content.row().get(from.part) == filling.part
}

// Finds something to copy or to fill in.
fn Transaction.locate_value(self, history: History, field: Field, at: Size?) -> Place {
  spec from = Lookup { field, at }
  claim if @piece_refusal(history, :reference(from)) is some(refusal) {
    fails Refusal(given) and given == refusal
  } else {
    succeeds and result == @place_of(history, from)
  }

  place = @locate(history, field, at) else fail Refusal.no_value
  if not @peek(history, place).has_value() { fail Refusal.no_value }
  place
}

fn Transaction.peek(self, history: History, place: Place) -> read Content {
  match place {
    :pending(position) => @writes[position].content
    :committed(id) => history.versions[id].content
  }
}

fn Transaction.read(edit self, history: History, place: Place) -> Content {
  @note_read(history, place)
  @peek(history, place)
}

// Every value that a transaction shows or uses is noted, so that an erasure can tell who has seen
// it.
fn Transaction.note_read(edit self, history: History, place: Place) {
  if place is :committed(id) and history.versions[id].content.has_value() { @values_read.add(id) }
}

fn Transaction.note_reads(edit self, history: History, places: [Place]) {
  claim @writes == old @writes
  claim every id: VersionId {
    @values_read.has(id)
      == ((old @values_read).has(id)
        or (places.has(:committed(id)) and history.versions.get(id)?.content.has_value() == true))
  }

  for place in places { @note_read(history, place) }
}

// If a committed value is at this place, it's among those that the transaction has read.
pub spec fn Transaction.has_noted(self, history: History, place: Place?) -> Bool {
  if place is some(:committed(id))
      and id < history.versions.size
      and history.versions[id].content.has_value() {
    @values_read.has(id)
  }
}

fn Transaction.write(edit self, take write: Write) {
  proved require has_known_source(write, @writes, @values_read)
  proved require has_known_links(write, @writes, @values_read)

  @previous_writes.push(@latest_writes.put(write.field, @writes.size))
  @writes.push(write)
}
