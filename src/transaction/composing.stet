// Builds a value by filling in a template.
part of transaction

// These limit what `compose` builds.
const max_bytes = 1_000_000
const max_parts = 1000

// A part of a value that's being composed, and where it was taken from.
pub data Filling { part: Part, link: PartPlace? = none }

pub fn Transaction.compose(edit self, history: History, take field: Field, template: [Piece]) {
  spec was = old self
  claim if was.template_refusal(history, template) is some(refusal) {
    fails Refusal(given) and given == refusal and identical(self, was)
  } else {
    succeeds
  }

  claim if succeeds {
    @writes.last() is some(write)
      and @writes == was.writes + [write]
      and write.field == old field
      and write.is_made_of(was.fillings(history, template))
      and write.matches_links(history)
  }

  claim every id: VersionId {
    if succeeds {
      @values_read.has(id)
        == (was.values_read.has(id) or was.refers_to(history, template, :committed(id)))
    }
  }

  sources = @locate_references(history, template)
  fillings = @fill(history, template, sources)

  // With no reference there's nothing to track, so the text is saved just as `set` saves it, which
  // releases from before `compose` can read. It has still had to pass the limits.
  if template is [:text(text)] { return @set(field, text) }

  // Nothing counts as a read until the line can't be refused.
  @note_reads(history, sources)
  content = Content.parts(fillings.map(filling => filling.part))
  @write(Write { field, content, links: fillings.map(filling => filling.link) })
}

// Returns each piece's source, or none for a text. All are found before any is filled in, since a
// bad reference is refused ahead of the size.
fn Transaction.locate_references(self, history: History, template: [Piece]) -> List<Place?> {
  claim if template.find_where(piece => @piece_refusal(history, piece) is not none)
      is some(leftmost) {
    fails Refusal(given) and given == @piece_refusal(history, template[leftmost])
  } else {
    succeeds and result == template.map(piece => @source_of(history, piece))
  }

  claim every place: Place {
    if succeeds { result.has(place) == @refers_to(history, template, place) }
  }

  var sources = List<Place?>()
  for piece in template {
    match piece {
      :text(_) => sources.push(none)
      :reference(from) => sources.push(@locate_value(history, from.field, from.at))
    }
  }

  sources
}

// It gives up as soon as it's over a limit, since a short template can name a great deal of text.
fn Transaction.fill(self, history: History, template: [Piece], sources: [Place?]) -> List<Filling> {
  proved require every piece in template { @piece_refusal(history, piece) is none }
  proved require sources == template.map(piece => @source_of(history, piece))

  claim if is_too_large(@fillings(history, template)) {
    fails Refusal.too_large
  } else {
    succeeds and result == @fillings(history, template)
  }

  claim if succeeds {
    every filling in result {
      @is_true_to_source(history, filling)
        and if filling.link is some(from) { @refers_to(history, template, from.place) }
    }
  }

  var fillings = List<Filling>(), bytes = 0
  for done, piece in template {
    invariant fillings == @fillings(history, template[..done]) and not is_too_large(fillings)
    invariant bytes == fillings.sum(filling => filling.part.byte_count())

    added = @fill_piece(history, piece, sources[done])
    bytes += added.sum(filling => filling.part.byte_count())
    fillings.append(added)
    prove @fillings(history, template) == fillings + @fillings(history, template[done + 1..])
    if bytes > max_bytes or fillings.size > max_parts { fail Refusal.too_large }
  }

  fillings
}

fn Transaction.fill_piece(self, history: History, piece: Piece, source: Place?) -> List<Filling> {
  proved require @piece_refusal(history, piece) is none and source == @source_of(history, piece)

  claim result == @piece_fillings(history, piece)
  claim every filling in result {
    @is_true_to_source(history, filling)
      and if filling.link is some(link) {
        piece is :reference(from) and @place_of(history, from) == link.place
      }
  }

  match piece {
    :text(text) => [Filling { part: :kept(text) }]
    :reference(_) => {
      place = source else panic("every reference has been located")
      content = @peek(history, place)
      List.filled_by(content.part_count(), part => {
        Filling { part: content.part_at(part), link: PartPlace { place, part } }
      })
    }
  }
}

fn Transaction.note_reads(edit self, history: History, places: [Place?]) {
  claim @writes == old @writes
  claim every id: VersionId {
    @values_read.has(id)
      == ((old @values_read).has(id)
        or (places.has(:committed(id)) and history.versions.get(id)?.content.has_value() == true))
  }

  for place in places {
    if place is some(found) { @note_read(history, found) }
  }
}

// The leftmost reference that can't be copied comes first, and then the size.
pub spec fn Transaction.template_refusal(self, history: History, template: [Piece]) -> Refusal? {
  if template.find_where(piece => @piece_refusal(history, piece) is not none) is some(leftmost) {
    return @piece_refusal(history, template[leftmost])
  }

  if is_too_large(@fillings(history, template)) { :too_large } else { none }
}

// Why a piece of a template can't be filled in, if it can't.
pub spec fn Transaction.piece_refusal(self, history: History, piece: Piece) -> Refusal? {
  :reference(from) = piece else return none
  if from.at is some(moment) and moment > @snapshot { return :future }
  content = @content_at(history, @place_of(history, from)) else return :no_value
  if content.has_value() { none } else { :no_value }
}

pub spec fn is_too_large(fillings: [Filling]) -> Bool {
  fillings.size > 1000 or fillings.sum(filling => filling.part.byte_count()) > 1_000_000
}

pub spec fn Transaction.fillings(self, history: History, template: [Piece]) -> [Filling] {
  template.flat_map(piece => @piece_fillings(history, piece))
}

// A text is one part. A reference brings all the parts of its value, each linked to its original.
pub spec fn Transaction.piece_fillings(self, history: History, piece: Piece) -> [Filling] {
  match piece {
    :text(text) => [Filling { part: :kept(text) }]
    :reference(from) => {
      place = @place_of(history, from) else return []
      content = @content_at(history, place) else return []
      row = content.row()
      range_list(0, row.size)
        .map(part => Filling { part: row[part], link: PartPlace { place, part } })
    }
  }
}

// Whether a write has just these parts, with these links.
pub spec fn Write.is_made_of(self, fillings: [Filling]) -> Bool {
  @source is none
    and @content.row() == fillings.map(filling => filling.part)
    and every part, filling in fillings { @link_of(part) == filling.link }
}

spec fn Transaction.source_of(self, history: History, piece: Piece) -> Place? {
  if piece is :reference(from) { @place_of(history, from) } else { none }
}

// Whether one of a template's references is to this place.
pub spec fn Transaction.refers_to(self, history: History, template: [Piece], place: Place) -> Bool {
  any piece in template {
    piece is :reference(from) and @place_of(history, from) == place
  }
}

spec fn Transaction.is_true_to_source(self, history: History, filling: Filling) -> Bool {
  from = filling.link else return true
  @content_at(history, from.place) is some(content)
    and content.has_value()
    and content.row().get(from.part) == filling.part
}
