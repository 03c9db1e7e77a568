// The history and the sessions that work on it, with snapshot isolation. This is all in memory.
import ./content { Content }
import ./field { Field, Name }
import ./history { History, Version, VersionId, comes_from, must_blank, must_erase }
import ./refusal { Refusal }
import ./template { Piece }
import ./transaction { Place, Transaction, Write }

// A stopped transaction's writes are gone. Its session is refused until it commits or aborts, so
// that the rest of its steps can't run as if nothing had happened.
type Session = open(Transaction) | stopped

// What an erasure did in memory: the versions that it blanked, oldest first, and the sessions that
// it stopped.
pub data ErasureEffects { blanked: List<VersionId>, stopped: List<Name> }

pub type Engine { pub readonly history: History, sessions: Map<Name, Session> = Map() }
  // No transaction that's still open has read a value that is now all blank.
  claim every _, session in @sessions {
    if session is :open(transaction) {
      every id in transaction.values_read {
        id < @history.versions.size and @history.versions[id].content.has_value()
      }
    }
  }
  // An open transaction's copies still match their sources.
  claim every _, session in @sessions {
    if session is :open(transaction) {
      every write in transaction.writes {
        if write.source is some(:committed(id)) {
          id < @history.versions.size and @history.versions[id].content == write.content
        }
      }
    }
  }
  // So do the parts that it has filled in.
  claim every _, session in @sessions {
    if session is :open(transaction) {
      every write in transaction.writes { write.matches_links(@history) }
    }
  }
  // No step of any session changes a transaction's snapshot, or hides whose fields it has written.
  claim every method {
    every name, session in old @sessions {
      if session is :open(was) and @sessions.get(name) is some(:open(now)) {
        now.snapshot == was.snapshot and every person: Name {
          if was.has_written_to(person) { now.has_written_to(person) }
        }
      }
    }
  }
  // A write stays as it was made, unless a rollback takes it back.
  claim every method except [roll_back_to] {
    every name, session in old @sessions {
      if session is :open(was) and @sessions.get(name) is some(:open(now)) {
        was.writes.is_prefix_of(now.writes)
      }
    }
  }
  // No other step adds, drops or moves a savepoint, or changes the writes that it stands for.
  claim every method except [mark_savepoint, roll_back_to] {
    every name, session in old @sessions {
      if session is :open(was) and @sessions.get(name) is some(:open(now)) {
        identical(now.savepoints, was.savepoints)
          and every marked: Name { now.writes_at(marked) == was.writes_at(marked) }
      }
    }
  }
  // Only a write to a person's field counts as one.
  claim every method {
    every name, session in @sessions {
      every person: Name {
        if session is :open(now) and now.has_written_to(person) {
          (any write in now.writes { write.field.owner == person })
            or ((old @sessions).get(name) is some(:open(was)) and was.has_written_to(person))
        }
      }
    }
  }
  // No step makes a transaction forget a read, and only `get`, `copy` and `compose` count as reads.
  claim every method {
    every name, session in old @sessions {
      if session is :open(was) and @sessions.get(name) is some(:open(now)) {
        every id in was.values_read { now.values_read.has(id) }
      }
    }
  }
  claim every method except [get, copy_value, compose] {
    every name, session in @sessions {
      if session is :open(now) {
        every id in now.values_read {
          (old @sessions).get(name) is some(:open(was)) and was.values_read.has(id)
        }
      }
    }
  }
  claim every method except [commit, erase] { identical(@history, old @history) }
  // Only ending a stopped transaction frees its session.
  claim every method except [commit, abort] {
    every name, session in old @sessions {
      if session is :stopped { @sessions.get(name) is some(:stopped) }
    }
  }

pub fn Engine.new(take history: History) -> Engine { Engine { history } }

// A session's transaction, if it has one that's open.
pub spec fn Engine.transaction(self, session: Name) -> Transaction? {
  if @sessions.get(session) is some(:open(transaction)) { transaction } else { none }
}

// The write that a session has made since an earlier state, if it has made exactly one.
pub spec fn Engine.added_write(self, earlier: Engine, session: Name) -> Write? {
  writes = (try @transaction(session)).writes
  added = try writes.last()
  if writes == (try earlier.transaction(session)).writes + [added] { added } else { none }
}

// Whether every session but this one is as it was in an earlier state.
pub spec fn Engine.keeps_others(self, earlier: Engine, session: Name) -> Bool {
  every other: Name {
    other == session or identical(@sessions.get(other), earlier.sessions.get(other))
  }
}

// Whether a session has read nothing since an earlier state, but for the version that it saw in
// this field.
pub spec fn Engine.has_read_only(
  self,
  earlier: Engine,
  session: Name,
  field: Field,
  at: Size?,
) -> Bool {
  if @transaction(session) is some(now) {
    earlier.transaction(session) is some(was) and every id in now.values_read {
      was.values_read.has(id) or was.sees(@history, field, at, :committed(id))
    }
  }
}

pub fn Engine.begin(edit self, session: Name) {
  claim @keeps_others(old self, session)
  claim fails == (old @sessions).has(session)

  claim if succeeds {
    @transaction(session) is some(begun)
      and begun.snapshot == @history.now()
      and begun.writes.is_empty()
      and begun.savepoints.marks.is_empty()
  }

  if @sessions.has(session) { fail Refusal.already_open }
  @sessions[session] = :open(Transaction.new(@history.now()))
}

pub fn Engine.get(edit self, session: Name, field: Field, at: Size? = none) -> Content? {
  claim @keeps_others(old self, session) and @has_read_only(old self, session, field, at)

  claim every place: Place? {
    if (old self).transaction(session) is some(was) and was.sees(@history, field, at, place) {
      succeeds
        and result == was.content_at(@history, place)
        and @transaction(session) is some(now)
        and now.has_noted(@history, place)
    }
  }

  edit transaction = open_transaction(edit @sessions, session)
  transaction.get(@history, field, at)
}

pub fn Engine.set(edit self, session: Name, take field: Field, take value: Text) {
  claim @keeps_others(old self, session)
  claim succeeds == ((old self).transaction(session) is not none)

  claim if succeeds {
    @added_write(old self, session)
      == Write { field: old field, content: :value(old value), source: none }
  }

  edit transaction = open_transaction(edit @sessions, session)
  transaction.set(field, value)
}

pub fn Engine.delete(edit self, session: Name, take field: Field) {
  claim @keeps_others(old self, session)
  claim succeeds == ((old self).transaction(session) is not none)

  claim if succeeds {
    @added_write(old self, session) == Write { field: old field, content: :deleted, source: none }
  }

  edit transaction = open_transaction(edit @sessions, session)
  transaction.delete(field)
}

pub fn Engine.copy_value(edit self, session: Name, from: Field, at: Size?, take to: Field) {
  claim @keeps_others(old self, session) and @has_read_only(old self, session, from, at)

  // It adds one write, which is linked to the version that the session sees.
  claim if succeeds {
    (old self).transaction(session) is some(was)
      and @added_write(old self, session) is some(write)
      and write.field == old to
      and was.is_copy(@history, from, at, write)
  }

  // Any value that it sees can be copied.
  claim every place: Place? {
    if (old self).transaction(session) is some(was)
        and was.sees(@history, from, at, place)
        and was.content_at(@history, place) is some(content)
        and content.has_value() {
      succeeds
    }
  }

  edit transaction = open_transaction(edit @sessions, session)
  transaction.copy_value(@history, from, at, to)
}

pub fn Engine.compose(edit self, session: Name, take field: Field, template: [Piece]) {
  claim @keeps_others(old self, session)

  // An open transaction is refused only for a bad reference or the size, and is then unchanged.
  claim if (old self).transaction(session) is some(was) {
    if was.template_refusal(@history, template) is some(refusal) {
      fails Refusal(given) and given == refusal and identical(@transaction(session), some(was))
    } else {
      succeeds
    }
  }

  // It adds one write, with the template's parts in order, each linked to the one that it came
  // from.
  claim if succeeds {
    (old self).transaction(session) is some(was)
      and @added_write(old self, session) is some(write)
      and write.field == old field
      and write.is_made_of(was.fillings(@history, template))
  }

  // It reads the versions that the template refers to, and no others.
  claim every id: VersionId {
    if succeeds
        and (old self).transaction(session) is some(was)
        and @transaction(session) is some(now) {
      now.values_read.has(id)
        == (was.values_read.has(id) or was.refers_to(@history, template, :committed(id)))
    }
  }

  edit transaction = open_transaction(edit @sessions, session)
  transaction.compose(@history, field, template)
}

pub fn Engine.mark_savepoint(edit self, session: Name, name: Name) {
  claim @keeps_others(old self, session)
  claim succeeds == ((old self).transaction(session) is not none)

  // This name now stands for the writes so far, and every other for what it did before.
  claim if (old self).transaction(session) is some(was) {
    @transaction(session) is some(now)
      and now.writes == was.writes
      and now.savepoints.adds_mark(was.savepoints, name)
      and now.writes_at(name) == was.writes[..]
      and every other: Name {
        other == name or now.writes_at(other) == was.writes_at(other)
      }
  }

  edit transaction = open_transaction(edit @sessions, session)
  transaction.mark_savepoint(name)
}

pub fn Engine.roll_back_to(edit self, session: Name, name: Name) {
  claim @keeps_others(old self, session)
  claim if (old self).transaction(session) is none { fails }

  // It leaves the savepoint's writes, links and all, and each mark that's left stands for the same.
  claim if (old self).transaction(session) is some(was) {
    @transaction(session) is some(now)
      and if was.writes_at(name) is some(marked) {
        succeeds
          and now.writes == marked
          and now.savepoints.drops_marks_after(was.savepoints, name)
          and every kept, _ in now.savepoints.marks { now.writes_at(kept) == was.writes_at(kept) }
      } else {
        fails Refusal.no_savepoint and identical(now, was)
      }
  }

  edit transaction = open_transaction(edit @sessions, session)
  transaction.roll_back_to(name)
}

// The id of what's at a place, once a transaction's writes have become the versions from `first_id`
// on.
pub spec fn id_of(place: Place, first_id: Size) -> Int {
  match place {
    :committed(id) => id
    :pending(position) => first_id + position
  }
}

// Whether the versions from `first_id` on are these writes, each linked to the same sources.
pub spec fn records(versions: [Version], first_id: Size, writes: [Write]) -> Bool {
  versions.size == first_id + writes.size and every position, write in writes {
    version = versions[first_id + position]
    version.field == write.field
      and version.content == write.content
      and if write.source is some(place) {
        version.source is some(id) and id == id_of(place, first_id)
      } else {
        version.source is none
      }
      and version.links.size == write.links.size
      and every part, written in write.links {
        if written is some(from) {
          version.links[part] is some(link)
            and link.version == id_of(from.place, first_id)
            and link.part == from.part
        } else {
          version.links[part] is none
        }
      }
  }
}

// Ends the transaction. Returns the new moment, or none if there was nothing to write.
pub fn Engine.commit(edit self, session: Name) -> Size? {
  claim @keeps_others(old self, session) and not @sessions.has(session)

  claim if (old @sessions).get(session) is some(:stopped) {
    fails Refusal.stopped and identical(@history, old @history)
  }

  spec was = old @history
  claim if succeeds and result is some(moment) {
    moment == @history.now()
      and moment == was.now() + 1
      and (old self).transaction(session) is some(committed)
      and records(@history.versions, was.versions.size, committed.writes)
  } else {
    identical(@history, was)
  }

  claim @history.extends(was)

  // An erasure that reaches a part will reach what this transaction copied or filled in from it.
  claim if succeeds and (old self).transaction(session) is some(committed) {
    every position, write in committed.writes {
      every part: Size, person: Text {
        if write.link_of(part) is some(from)
            and write.content.is_kept(part)
            and comes_from(
              @history.versions,
              id_of(from.place, was.versions.size),
              from.part,
              person,
            ) {
          must_blank(@history.versions, was.versions.size + position, part, person)
        }
      }
    }
  }

  // An open transaction is refused only if one of its fields has been written since it began.
  claim if (old self).transaction(session) is some(ending) {
    if any write in ending.writes { was.is_written_after(write.field, ending.snapshot) } {
      fails Refusal.conflict
    } else {
      succeeds and (result is none) == ending.writes.is_empty()
    }
  }

  claim History.append never failed

  ended = @sessions.swap_remove(session) else fail Refusal.not_open
  :open(transaction) = ended else fail Refusal.stopped
  if transaction.has_conflict(@history) { fail Refusal.conflict }

  versions = transaction.versions(@history.versions.size)
  if versions.is_empty() { return none }
  @history.append(versions) catch _ { panic("a transaction's copies match their sources") }
  @history.now()
}

pub fn Engine.abort(edit self, session: Name) {
  claim @keeps_others(old self, session) and not @sessions.has(session)

  if @sessions.swap_remove(session) is none { fail Refusal.not_open }
}

// Erases the person from the history, and stops each transaction that could write them back.
pub fn Engine.erase(edit self, person: Name) -> ErasureEffects {
  claim @history.is_erasure_of(old @history, person)

  // It stops those that read an erased value or wrote to the person's fields, and no others.
  claim every name, session in old @sessions {
    if session is :open(transaction)
        and ((any id in transaction.values_read { must_erase(old @history.versions, id, person) })
          or transaction.has_written_to(person)) {
      @sessions.get(name) is some(:stopped)
    } else {
      @sessions.get(name) is some(now) and identical(now, session)
    }
  }

  // A session is named if this erasure stopped it, and not otherwise.
  claim every name, session in old @sessions {
    result.stopped.has(name) == (session is :open(_) and @sessions.get(name) is some(:stopped))
  }

  blanked = @history.erase(person)
  blanked_set = Set.of(blanked)
  var stopped = List<Name>()
  for name, edit session in @sessions {
    if session is :open(transaction) and transaction.must_stop(blanked_set, person) {
      session = :stopped
      stopped.push(name)
    }
  }

  ErasureEffects { blanked, stopped: stopped.sorted() }
}

// Returns the sessions that have begun a transaction and not ended it, in order of name.
pub fn Engine.unfinished_sessions(self) -> List<Name> { @sessions.keys().sorted() }

fn open_transaction(sessions: Map<Name, Session>, name: Name) -> edit Transaction fails Refusal {
  edit session = sessions.get(name) else fail Refusal.not_open
  if edit session is :open(transaction) { transaction } else { fail Refusal.stopped }
}
