// The storage engine: the versions and sessions in memory, kept in step with the log on disk.
//
// An erasure logs its receipt, rewrites each file that holds the values, and logs its confirmation.
// If it's cut short in between, the next `open` finishes it, and the receipt still has the whole
// count.
import ./engine { Engine }
import ./entry { Commit, Entry }
import ./field { Name }
import ./history { History, VersionId }
import ./log_files { LogFiles, OutOfPlace, Problem }
import ./receipt { Receipt }
import ./transaction { Refusal }

// After a failure other than a Refusal, memory may be ahead of the disk, so drop the store.
pub unique type Store {
  pub engine: Engine,  // Commit and erase through the store, or the change isn't saved.
  pub readonly receipts: List<Receipt>,  // Those that are confirmed.
  commit_files: List<Int>,  // The file that holds each commit.
  log: LogFiles,
}

pub type Erased = now(Receipt, stopped: List<Name>) | already(Receipt)

// What the log's entries add up to.
type Replay {
  history: History,
  commit_files: List<Int> = [],
  receipts: List<Receipt> = [],
  unconfirmed: Receipt? = none,
}

pub fn open(folder: Path) -> Store {
  var replay = Replay { history: History.new() }
  log = log_files.open(folder, (file, found) => replay.apply(file, found))
  left_to_blank = replay.blank_the_rest()

  Replay { history, commit_files, receipts, unconfirmed } = take replay
  var store = Store { engine: Engine.new(history), receipts, commit_files, log }
  if unconfirmed is some(receipt) {
    moments = moments_of(store.engine.history, left_to_blank)
    store.finish_erasure(receipt, files_of(store.commit_files, moments))
    Log.line("finished erasure {receipt.number}, which had been cut short")
  }

  // This notices a file that was put back from before an erasure, with the values in it.
  markers = store.engine.history.versions.count(version => version.content is :erased)
  if markers != store.receipts.sum(receipt => receipt.versions) { fail Problem.miscounted }
  store
}

fn Replay.apply(edit self, file: Int, found: Entry) {
  match found {
    :commit(commit) => {
      if @unconfirmed is not none or commit.moment != @history.now() + 1 { fail OutOfPlace {} }
      @history.append(commit.versions) catch _ { fail OutOfPlace {} }
      @commit_files.push(file)
    }
    :erasure_begun(receipt) => {
      if @unconfirmed is not none or receipt.number != @receipts.size + 1 { fail OutOfPlace {} }
      @unconfirmed = receipt
    }
    :erasure_confirmed(number) => {
      receipt = @unconfirmed.take() else fail OutOfPlace {}
      if receipt.number != number { fail OutOfPlace {} }
      @receipts.push(receipt)
    }
  }
}

// Blanks, in memory, the versions that an unconfirmed erasure hadn't reached, and returns them.
fn Replay.blank_the_rest(edit self) -> List<VersionId> {
  if @unconfirmed is some(receipt) { @history.erase(receipt.person) } else { [] }
}

// Returns the new moment once it's durable, or none if the transaction wrote nothing.
pub fn Store.commit(edit self, session: Name) -> Size? {
  claim if succeeds and result is not none { LogFiles.append returned _ }

  moment = try @engine.commit(session)
  @commit_files.push(@log.append(commit_entry(@engine.history, moment)))
  moment
}

// Returns once the erasure is confirmed. If there's nothing to erase it writes nothing, so a
// mistyped name gets no receipt, and a repeated request gets the same one.
pub fn Store.erase(edit self, person: Name) -> Erased {
  claim before LogFiles.rewrite(_, _, _) { LogFiles.append returned _ }
  claim if succeeds and result is :now(_, _) { Store.finish_erasure returned _ }

  erasure = @engine.erase(person)
  if erasure.blanked.is_empty() and erasure.stopped.is_empty() {
    earlier = @receipts.last_where(each => each.person == person) else fail Refusal.nothing_held
    return :already(earlier)
  }

  moments = moments_of(@engine.history, erasure.blanked)
  files = files_of(@commit_files, moments)
  receipt = Receipt {
    number: @receipts.size + 1,
    person,
    versions: erasure.blanked.size,
    copies: erasure.blanked.count(id => @engine.history.versions[id].field.owner != person),
    log_entries: moments.size,
    files: files.size,
    transactions: erasure.stopped.size,
  }

  _ = @log.append(:erasure_begun(receipt))
  @finish_erasure(receipt, files)
  :now(receipt, erasure.stopped)
}

// Brings these files in line with the history, which has its markers already.
fn Store.finish_erasure(edit self, take receipt: Receipt, files: [Int]) {
  claim if succeeds { LogFiles.append returned _ }

  // The confirmation is logged only when every one of the files has been rewritten.
  claim before LogFiles.append(_, _) {
    every due in files {
      any LogFiles.rewrite(_, file, _) returned _ { file == due }
    }
  }

  // Newest first, so that no copy on disk ever outlives its original. A history refuses those.
  for file in reverse files {
    @log.rewrite(file, found => {
      :commit(commit) = found else return found

      // Someone may have replaced the file since it was replayed.
      if @commit_files.get(commit.moment - 1) != file { fail OutOfPlace {} }
      commit_entry(@engine.history, commit.moment)
    })
  }

  @log.refuse_strays()
  _ = @log.append(:erasure_confirmed(receipt.number))
  @receipts.push(receipt)
}

fn commit_entry(history: History, moment: Size) -> Entry {
  :commit(Commit { moment, versions: history.committed_at(moment) })
}

// Both of these take their items oldest first, and return each answer once.
fn moments_of(history: History, ids: [VersionId]) -> List<Size> {
  var moments = ids.map(id => history.moment_of(id))
  moments.dedup()
  moments
}

fn files_of(commit_files: [Int], moments: [Size]) -> List<Int> {
  var files = moments.map(moment => commit_files[moment - 1])
  files.dedup()
  files
}
