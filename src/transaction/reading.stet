// Finds what a transaction sees in a field, and notes what it has read.
part of transaction

// Reads a field as the transaction sees it, or as it was at an earlier moment.
pub fn Transaction.get(edit self, history: History, field: Field, at: Size? = none) -> Content? {
  claim if succeeds { @has_noted(history, (old self).locate(history, field, at)) }

  claim every place: Place? {
    if (old self).sees(history, field, at, place) {
      succeeds and result == (old self).content_at(history, place)
    }
  }

  claim @writes == old @writes

  @read(history, try @locate(history, field, at))
}

fn Transaction.locate(self, history: History, field: Field, at: Size?) -> Place? {
  claim if succeeds { @sees(history, field, at, result) }
  claim fails == (at is some(moment) and moment > @snapshot)

  if at is none and @latest_writes.get(field) is some(position) { return :pending(position) }
  moment = at else @snapshot
  if moment > @snapshot { fail Refusal.future }
  :committed(try history.find(field, moment))
}

// Finds something to copy or to fill in.
fn Transaction.locate_value(self, history: History, field: Field, at: Size?) -> Place {
  spec from = Lookup { field, at }
  claim if @piece_refusal(history, :reference(from)) is some(refusal) {
    fails Refusal(given) and given == refusal
  } else {
    succeeds and result == @place_of(history, from)
  }

  place = @locate(history, field, at) else fail Refusal.no_value
  if not @peek(history, place).has_value() { fail Refusal.no_value }
  place
}

fn Transaction.read(edit self, history: History, place: Place) -> Content {
  @note_read(history, place)
  @peek(history, place)
}

fn Transaction.peek(self, history: History, place: Place) -> read Content {
  match place {
    :pending(position) => @writes[position].content
    :committed(id) => history.versions[id].content
  }
}

// Every value that a transaction shows or uses is noted, so that an erasure can tell who has seen
// it.
fn Transaction.note_read(edit self, history: History, place: Place) {
  if place is :committed(id) and history.versions[id].content.has_value() { @values_read.add(id) }
}

// Whether this is where a transaction should find a field: at its own last write, or else at the
// latest version in its snapshot. If a moment is named, its own writes don't count.
pub spec fn Transaction.sees(
  self,
  history: History,
  field: Field,
  at: Size?,
  place: Place?,
) -> Bool {
  moment = at else @snapshot
  if at is none and @writes.find_last_where(write => write.field == field) is some(position) {
    place is some(:pending(found)) and found == position
  } else if moment > @snapshot or moment > history.now() {
    false
  } else if history.latest(field, moment) is some(id) {
    place is some(:committed(found)) and found == id
  } else {
    place is none
  }
}

// The place that the transaction sees, or none if there's none to see.
pub spec fn Transaction.place_of(self, history: History, from: Lookup) -> Place? {
  claim every place: Place {
    (result == place) == @sees(history, from.field, from.at, place)
  }

  own = @writes.find_last_where(write => write.field == from.field)
  if from.at is none and own is some(position) { return :pending(position) }
  moment = from.at else @snapshot
  if moment > @snapshot or moment > history.now() { return none }
  :committed(try history.latest(from.field, moment))
}

pub spec fn Transaction.content_at(self, history: History, place: Place?) -> Content? {
  match try place {
    :committed(id) => history.versions.get(id)?.content
    :pending(position) => @writes.get(position)?.content
  }
}

// If a committed value is at this place, it's among those that the transaction has read.
pub spec fn Transaction.has_noted(self, history: History, place: Place?) -> Bool {
  if place is some(:committed(id))
      and id < history.versions.size
      and history.versions[id].content.has_value() {
    @values_read.has(id)
  }
}
