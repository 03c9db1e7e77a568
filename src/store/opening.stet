// Opens a store: replays its log, checks it, and finishes any erasure that was cut short.
part of store

pub fn open(folder: Path) -> Store {
  claim if succeeds { result.is_in_step() and recover returned _ }

  var replay = Replay { history: History.new() }
  log = log_files.read_log(folder, (file, found) => replay.apply(file, found))
  recover(replay, log)
}

// Makes a store of what was replayed, once any erasure that was cut short has been finished.
fn recover(take replay: Replay, take log: FoundLog) -> Store {
  spec was = old replay
  claim if succeeds { result.is_in_step() }

  // The store has every receipt that the checkpoint had, and the checkpoint now has all of its.
  claim if succeeds {
    (old log).checkpoint().receipts.is_prefix_of(result.receipts)
      and result.log.checkpoint().receipts == result.receipts
  }

  // Whatever the files held, nothing is left that a confirmed erasure had to blank.
  claim every erasure in was.confirmed {
    every id in 0..erasure.end {
      if succeeds {
        not must_erase(result.engine.history.versions, id, erasure.receipt.person)
      }
    }
  }

  // The confirmation is logged only when every file that still held the values has been rewritten.
  claim before LogFiles.append(_, _) {
    was.unconfirmed is some(begun)
      and has_rewritten_all(was.history, was.commit_files, begun.person)
  }

  // Nobody gets the store until the values are gone from it, and the receipt is the one that was
  // logged.
  claim if succeeds and was.unconfirmed is some(begun) {
    has_rewritten_all(was.history, was.commit_files, begun.person)
      and result.receipts == was.receipts() + [begun]
      and result.engine.history.is_erasure_of(was.history, begun.person)
  }

  claim if succeeds and was.unconfirmed is none { identical(result.engine.history, was.history) }
  claim before entry.encode(written) {
    was.unconfirmed is some(begun) and is_clean(written, was.history, begun.person)
  }

  // Once it may have written anything, a failure says whose erasure is still unconfirmed.
  claim if fails and FoundLog.open called and was.unconfirmed is some(begun) {
    fails Unconfirmed(told) and told.person == begun.person
  }

  replay.refuse_rollback(log.checkpoint())
  left_to_blank = replay.blank_the_rest()
  if not replay.markers_match_receipts() or replay.has_erased_value() { fail Problem.miscounted }

  receipts = replay.receipts()
  Replay { history, commit_files, unconfirmed, .. } = take replay
  opened = log.open() catch cause { fail_while_erasing(unconfirmed?.person, cause) }

  var store = Store { engine: Engine.new(history), receipts, commit_files, log: opened }
  if unconfirmed is some(receipt) {
    moments = moments_of(store.engine.history, left_to_blank)
    files = files_of(store.commit_files, moments)
    prove covers(files, was.history, was.commit_files, receipt.person)
    store.finish_erasure(receipt, files) catch cause { fail_while_erasing(receipt.person, cause) }
    Log.line("finished erasure {receipt.number}, which had been cut short")
  } else {
    store.log.note_receipts(store.receipts)
  }

  store
}

fn Replay.refuse_rollback(self, checkpoint: Checkpoint) {
  claim succeeds
    == (checkpoint.receipts.is_prefix_of(@receipts()) and checkpoint.moment <= @history.now())

  for index, receipt in checkpoint.receipts {
    if @confirmed.get(index)?.receipt != receipt { fail Problem.lost_erasure(receipt) }
  }

  if @history.now() < checkpoint.moment { fail Problem.lost_commit(@history.now() + 1) }
}
