// The storage engine: the versions and sessions in memory, kept in step with the log on disk.
//
// An erasure logs its receipt, rewrites each file that holds the values, and logs its confirmation.
// If it's cut short in between, the next `open` finishes it, and the receipt still has the whole
// count.
import system
import ./checkpoint { Checkpoint }
import ./engine { Engine }
import ./entry { Commit, Entry }
import ./field { Name }
import ./history { History, VersionId, is_blanked, must_blank, must_erase, original_is_kept }
import ./log_files { FoundLog, LogFiles, OutOfPlace }
import ./markers { PastErasure }
import ./problem { Problem }
import ./receipt { Receipt }
import ./transaction { Refusal }

// After a failure other than a Refusal, memory may be ahead of the disk, so drop the store.
pub unique type Store {
  pub engine: Engine,  // Commit and erase through the store, or the change isn't saved.
  pub readonly receipts: List<Receipt>,  // Those that are confirmed.
  commit_files: List<Int>,  // The file that holds each commit.
  log: LogFiles,
}

// Whether every commit in memory is in a file.
pub spec fn Store.is_in_step(self) -> Bool { @commit_files.size == @engine.history.now() }

pub type Erased = now(Receipt, stopped: List<Name>) | already(Receipt)

// The failure of an erasure that may already be in the log, and have blanked values.
pub data Unconfirmed { person: Name, cause: LogLine }

pub Unconfirmed is Shown {
  fn text(self) -> LogLine {
    erasure: LogLine = "the erasure of {system.unquoted_line(@person)}"
    "{@cause}; {erasure} may have begun, and isn't confirmed, so ask for it again"
  }
}

// What the log's entries add up to.
type Replay {
  history: History,
  commit_files: List<Int> = [],
  receipts: List<Receipt> = [],
  erased_at: Map<Name, Size> = Map(),  // The moment of each person's latest confirmed erasure.
  unconfirmed: Receipt? = none,
  erasures: List<PastErasure> = [],  // Confirmed or not.
}
  claim @commit_files.size == @history.now()
  claim every _, moment in @erased_at { moment <= @history.now() }

pub fn open(folder: Path) -> Store {
  claim if succeeds { result.is_in_step() and recover returned _ }

  var replay = Replay { history: History.new() }
  log = log_files.read_log(folder, (file, found) => replay.apply(file, found))
  recover(replay, log)
}

// Makes a store of what was replayed, once any erasure that was cut short has been finished.
fn recover(take replay: Replay, take log: FoundLog) -> Store {
  spec was = old replay
  claim if succeeds { result.is_in_step() }

  // The store has every receipt that the checkpoint had, and the checkpoint now has all of its.
  claim if succeeds {
    (old log).checkpoint().receipts.is_prefix_of(result.receipts)
      and result.log.checkpoint().receipts == result.receipts
  }

  // Whatever the files held, nothing is left that a confirmed erasure had to blank.
  claim every person, moment in was.erased_at {
    every id in 0..was.history.size_at(moment) {
      if succeeds { not must_erase(result.engine.history.versions, id, person) }
    }
  }

  // The confirmation is logged only when every file that still held the values has been rewritten.
  claim before LogFiles.append(_, _) {
    was.unconfirmed is some(begun)
      and has_rewritten_all(was.history, was.commit_files, begun.person)
  }

  // Nobody gets the store until the values are gone from it, and the receipt is the one that was
  // logged.
  claim if succeeds and was.unconfirmed is some(begun) {
    has_rewritten_all(was.history, was.commit_files, begun.person)
      and result.receipts == was.receipts + [begun]
      and result.engine.history.is_erasure_of(was.history, begun.person)
  }

  claim if succeeds and was.unconfirmed is none { identical(result.engine.history, was.history) }
  claim before entry.encode(written) {
    was.unconfirmed is some(begun) and is_clean(written, was.history, begun.person)
  }

  // Once it may have written anything, a failure says whose erasure is still unconfirmed.
  claim if fails and FoundLog.open called and was.unconfirmed is some(begun) {
    fails Unconfirmed(told) and told.person == begun.person
  }

  replay.refuse_rollback(log.checkpoint())
  left_to_blank = replay.blank_the_rest()
  if not replay.markers_match_receipts() or replay.has_erased_value() { fail Problem.miscounted }

  Replay { history, commit_files, receipts, unconfirmed, .. } = take replay
  opened = log.open() catch cause {
    receipt = unconfirmed else fail cause
    fail Unconfirmed { person: receipt.person, cause: "{cause}" }
  }

  var store = Store { engine: Engine.new(history), receipts, commit_files, log: opened }
  if unconfirmed is some(receipt) {
    moments = moments_of(store.engine.history, left_to_blank)
    files = files_of(store.commit_files, moments)
    prove covers(files, was.history, was.commit_files, receipt.person)
    store.finish_erasure(receipt, files) catch cause {
      fail Unconfirmed { person: receipt.person, cause: "{cause}" }
    }

    Log.line("finished erasure {receipt.number}, which had been cut short")
  } else {
    store.log.note_receipts(store.receipts)
  }

  store
}

fn Replay.apply(edit self, file: Int, found: Entry) {
  claim if succeeds and found is :commit(logged) {
    @commit_files == old @commit_files + [file]
      and @history.now() == logged.moment
      and @history.committed_at(logged.moment) == logged.versions
  } else {
    @commit_files == old @commit_files
  }

  claim if succeeds and found is :erasure_begun(begun) { @unconfirmed == begun }

  // Nothing but its confirmation can follow the start of an erasure.
  claim if succeeds and old @unconfirmed is some(begun) {
    found == :erasure_confirmed(begun.number) and @erased_at.get(begun.person) == @history.now()
  }

  // No entry makes an erasure reach less far.
  claim every person, moment in old @erased_at {
    @erased_at.get(person) is some(latest) and latest >= moment
  }

  match found {
    :commit(commit) => {
      if @unconfirmed is not none or commit.moment != @history.now() + 1 { fail OutOfPlace {} }
      @history.append(commit.versions) catch _ { fail OutOfPlace {} }
      @commit_files.push(file)
    }
    :erasure_begun(receipt) => {
      if @unconfirmed is not none or receipt.number != @receipts.size + 1 { fail OutOfPlace {} }
      end = @history.versions.size
      @erasures.push(PastErasure { person: receipt.person, end, versions: receipt.versions })
      @unconfirmed = receipt
    }
    :erasure_confirmed(number) => {
      receipt = @unconfirmed.take() else fail OutOfPlace {}
      if receipt.number != number { fail OutOfPlace {} }
      @erased_at[receipt.person] = @history.now()
      @receipts.push(receipt)
    }
  }
}

fn Replay.refuse_rollback(self, checkpoint: Checkpoint) {
  claim succeeds
    == (checkpoint.receipts.is_prefix_of(@receipts) and checkpoint.moment <= @history.now())

  for index, receipt in checkpoint.receipts {
    if @receipts.get(index) != receipt { fail Problem.lost_erasure(receipt) }
  }

  if @history.now() < checkpoint.moment { fail Problem.lost_commit(@history.now() + 1) }
}

// Blanks, in memory, the versions that an unconfirmed erasure hadn't reached, and returns them.
fn Replay.blank_the_rest(edit self) -> List<VersionId> {
  if @unconfirmed is some(receipt) { @history.erase(receipt.person) } else { [] }
}

// This notices a file that was put back from before an erasure, with the values in it.
fn Replay.markers_match_receipts(self) -> Bool {
  markers.match_receipts(@history.versions, @erasures)
}

// A file from another copy of the store may have the right number of markers, in the wrong places.
fn Replay.has_erased_value(self) -> Bool {
  claim result or every person, moment in @erased_at {
    every id in 0..@history.size_at(moment) { not must_erase(@history.versions, id, person) }
  }

  for id, version in @history.versions {
    if version.content.has_value()
        and @erased_at.get(version.field.owner) is some(moment)
        and id < @history.size_at(moment) {
      return true
    }
  }

  prove every person, moment in @erased_at {
    every id in 0..@history.size_at(moment) {
      every part: Size { not must_blank(@history.versions, id, part, person) }
    }
  } by {
    original_is_kept(@history.versions, id, part, person)
  }

  false
}

// Returns the new moment once it's durable, or none if the transaction wrote nothing.
pub fn Store.commit(edit self, session: Name) -> Size? {
  proved require @is_in_step()
  claim if succeeds or fails Refusal(_) { @is_in_step() }
  claim if succeeds and result is not none { LogFiles.append returned _ }

  // The commit is logged as it is in memory, and the store remembers the file that took it.
  claim (old @commit_files).is_prefix_of(@commit_files)
  claim if succeeds and result is some(made) {
    any LogFiles.append(_, logged) returned file {
      @commit_files.get(made - 1) == file
        and logged is :commit(commit)
        and commit.moment == made
        and matches_history(@engine.history, commit)
    }
  }

  moment = try @engine.commit(session)
  @commit_files.push(@log.append(commit_entry(@engine.history, moment)))
  moment
}

// Returns once the erasure is confirmed. If there's nothing to erase it writes nothing, so a
// mistyped name gets no receipt, and a repeated request gets the same one.
pub fn Store.erase(edit self, person: Name) -> Erased {
  proved require @is_in_step()
  claim @is_in_step() and @commit_files == old @commit_files
  claim before LogFiles.rewrite(_, _, _) { LogFiles.append returned _ }
  claim if succeeds and result is :now(_, _) { Store.finish_erasure returned _ }

  // No receipt is given, even a repeated one, unless the folder has been checked.
  claim if succeeds { LogFiles.refuse_changes returned _ }

  // It rewrites every file that holds a version to blank before it confirms, and no other file.
  spec was = old @engine.history
  spec commit_files = old @commit_files
  claim before LogFiles.append(_, logged) {
    logged is :erasure_begun(_) or has_rewritten_all(was, commit_files, person)
  }

  claim if succeeds { has_rewritten_all(was, commit_files, person) }
  claim before LogFiles.rewrite(_, file, _) { is_due(was, commit_files, person, file) }

  // In memory and in each commit that it writes back, those versions are blanked and no others.
  claim @engine.history.is_erasure_of(was, person)
  claim before entry.encode(written) { is_clean(written, was, person) }

  // Whoever has a value in the store gets a new receipt, which is the one that was logged.
  spec held = range_list(0, was.versions.size).count(id => must_erase(was.versions, id, person))
  claim if fails Refusal(_) or (succeeds and result is :already(_)) { held == 0 }
  claim if succeeds and result is :now(issued, _) {
    issued.person == person
      and issued.versions == held
      and any LogFiles.append(_, logged) returned _ { logged == :erasure_begun(issued) }
  }

  // A new receipt is in the checkpoint before it's given, along with the earlier ones.
  claim if succeeds and result is :now(issued, _) {
    @log.checkpoint().receipts == old @receipts + [issued]
  }

  // A repeated receipt is that person's own.
  claim if succeeds and result is :already(repeated) {
    repeated.person == person and @receipts.has(repeated)
  }

  // If it fails, it either has tried to write nothing or says that it may have begun.
  claim if fails and (LogFiles.append called or LogFiles.rewrite called) {
    fails Unconfirmed(told) and told.person == person
  }

  erasure = @engine.erase(person)
  if erasure.blanked.is_empty() and erasure.stopped.is_empty() {
    earlier = @receipts.last_where(each => each.person == person) else fail Refusal.nothing_held
    @log.refuse_changes()
    return :already(earlier)
  }

  moments = moments_of(@engine.history, erasure.blanked)
  files = files_of(@commit_files, moments)
  prove covers(files, was, commit_files, person)
  receipt = Receipt {
    number: @receipts.size + 1,
    person,
    versions: erasure.blanked.size,
    copies: erasure.blanked.count(id => @engine.history.versions[id].field.owner != person),
    log_entries: moments.size,
    files: files.size,
    transactions: erasure.stopped.size,
  }

  // Even an append that fails may leave its entry in the log, for the next run to carry out.
  {
    _ = @log.append(:erasure_begun(receipt))
    @finish_erasure(receipt, files)
  } catch cause {
    fail Unconfirmed { person, cause: "{cause}" }
  }

  :now(receipt, erasure.stopped)
}

// Brings these files in line with the history, which has its markers already.
fn Store.finish_erasure(edit self, take receipt: Receipt, files: [Int]) {
  claim if succeeds { LogFiles.append returned _ }

  // All that it logs is this erasure's confirmation, once the folder has been checked.
  claim before LogFiles.append(_, logged) {
    logged == :erasure_confirmed((old receipt).number) and LogFiles.refuse_changes returned _
  }

  // The confirmation is logged only when every one of the files has been rewritten.
  claim before LogFiles.append(_, _) {
    every due in files { is_rewritten(due) }
  }

  claim if succeeds {
    every due in files { is_rewritten(due) }
  }

  claim if succeeds { @receipts == old @receipts + [old receipt] }
  claim if succeeds { @log.checkpoint().receipts == @receipts }
  claim identical(@engine, old @engine)

  // The checkpoint never gets ahead of the log.
  claim before LogFiles.note_receipts(_, _) { LogFiles.append returned _ }

  // No commit is written back as the file had it.
  claim before entry.encode(written) {
    if written is :commit(commit) { matches_history(old @engine.history, commit) }
  }

  // Newest first, so that no copy on disk ever outlives its original. A history refuses those.
  for position, file in reverse files {
    // Without this, the proofs in `erase` and `recover` are found only some of the time.
    invariant every due in files[position..] { is_rewritten(due) }

    @log.rewrite(file, found => {
      :commit(commit) = found else return found
      commit_entry(@engine.history, commit.moment)
    })
  }

  @log.refuse_changes()
  _ = @log.append(:erasure_confirmed(receipt.number))
  @receipts.push(receipt)
  @log.note_receipts(@receipts)
}

fn commit_entry(history: History, moment: Size) -> Entry {
  :commit(Commit { moment, versions: history.committed_at(moment) })
}

// Both of these take their items oldest first, and return each answer once.
fn moments_of(history: History, ids: [VersionId]) -> List<Size> {
  claim every id in ids { result.has(history.moment_of(id)) }
  claim every moment in result {
    any id in ids { history.moment_of(id) == moment }
  }

  var moments = ids.map(id => history.moment_of(id))
  moments.dedup()
  moments
}

fn files_of(commit_files: [Int], moments: [Size]) -> List<Int> {
  claim every moment in moments {
    commit_files.get(moment - 1) is some(file) and result.has(file)
  }

  claim every file in result {
    any moment in moments { commit_files.get(moment - 1) == file }
  }

  var files = moments.map(moment => commit_files[moment - 1])
  files.dedup()
  files
}

// Whether a file holds a version that erasing the person has to blank.
spec fn is_due(history: History, commit_files: [Int], person: Name, file: Int) -> Bool {
  any id in 0..history.versions.size {
    must_erase(history.versions, id, person) and commit_files.get(history.moment_of(id) - 1) == file
  }
}

spec fn is_rewritten(file: Int) -> Bool {
  any LogFiles.rewrite(_, rewritten, _) returned _ { rewritten == file }
}

// Whether these files include every one that holds a version that erasing the person has to blank.
spec fn covers(files: [Int], history: History, commit_files: [Int], person: Name) -> Bool {
  every id in 0..history.versions.size {
    if must_erase(history.versions, id, person) {
      commit_files.get(history.moment_of(id) - 1) is some(file) and files.has(file)
    }
  }
}

// Whether each version that erasing the person has to blank is in a file that has been rewritten.
spec fn has_rewritten_all(history: History, commit_files: [Int], person: Name) -> Bool {
  every id in 0..history.versions.size {
    if must_erase(history.versions, id, person) {
      commit_files.get(history.moment_of(id) - 1) is some(file) and is_rewritten(file)
    }
  }
}

// If an entry is a commit, it's that moment's whole commit, with markers for just the person's
// values.
spec fn is_clean(written: Entry, was: History, person: Name) -> Bool {
  :commit(commit) = written else return true
  1 <= commit.moment <= was.now()
    and commit.versions.size == was.committed_at(commit.moment).size
    and is_blanked(commit.versions, was.size_at(commit.moment - 1), was, person)
}

spec fn matches_history(history: History, commit: Commit) -> Bool {
  1 <= commit.moment <= history.now() and commit.versions == history.committed_at(commit.moment)
}
