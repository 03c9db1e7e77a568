// The history and the sessions that work on it, with snapshot isolation. This is all in memory.
import ./field { Field, Name }
import ./history { Content, History }
import ./transaction { Refusal, Transaction }

pub type Engine {
  pub readonly history: History,
  transactions: Map<Name, Transaction> = Map(),  // By the name of the session.
}

pub fn Engine.new(take history: History) -> Engine { Engine { history } }

pub fn Engine.begin(edit self, session: Name) {
  if @transactions.has(session) { fail Refusal.already_open }
  @transactions[session] = Transaction.new(@history.now())
}

pub fn Engine.get(edit self, session: Name, field: Field, at: Size? = none) -> Content? {
  edit transaction = @transactions.get(session) else fail Refusal.not_open
  transaction.get(@history, field, at)
}

pub fn Engine.set(edit self, session: Name, take field: Field, take value: Text) {
  edit transaction = @transactions.get(session) else fail Refusal.not_open
  transaction.set(field, value)
}

pub fn Engine.delete(edit self, session: Name, take field: Field) {
  edit transaction = @transactions.get(session) else fail Refusal.not_open
  transaction.delete(field)
}

pub fn Engine.copy_value(edit self, session: Name, from: Field, at: Size?, take to: Field) {
  edit transaction = @transactions.get(session) else fail Refusal.not_open
  transaction.copy_value(@history, from, at, to)
}

// Ends the transaction. Returns the new moment, or none if there was nothing to write.
pub fn Engine.commit(edit self, session: Name) -> Size? {
  transaction = @transactions.swap_remove(session) else fail Refusal.not_open
  if transaction.has_conflict(@history) { fail Refusal.conflict }

  versions = transaction.versions(@history.versions.size)
  if versions.is_empty() { return none }
  @history.append(versions) catch _ { panic("a transaction's copies match their sources") }
  @history.now()
}

pub fn Engine.abort(edit self, session: Name) {
  if @transactions.swap_remove(session) is none { fail Refusal.not_open }
}

// Returns the sessions that have begun a transaction and not ended it, in order of name.
pub fn Engine.unfinished_sessions(self) -> List<Name> { @transactions.keys().sorted() }
