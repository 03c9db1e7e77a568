// Opens a store: replays its log, checks it, and finishes any erasure that was cut short.
part of store

pub fn open(folder: Path) -> Store {
  claim if succeeds { result.is_in_step() and recover returned _ }

  var replay = Replay { history: History.new() }
  log = log_files.read_log(folder, (file, found) => replay.apply(file, found))
  recover(replay, log)
}

// Makes a store of what was replayed, once any erasure that was cut short has been finished.
fn recover(take replay: Replay, take log: FoundLog) -> Store {
  spec was = old replay
  claim if succeeds { result.is_in_step() }

  // The store has every receipt that the checkpoint had, and the checkpoint now has all of its.
  claim if succeeds {
    (old log).checkpoint().receipts.is_prefix_of(result.receipts)
      and result.log.checkpoint().receipts == result.receipts
  }

  // Whatever the files held, nothing is left that a confirmed erasure had to blank.
  claim every erasure in was.confirmed {
    every id in 0..erasure.end {
      if succeeds {
        not must_erase(result.engine.history.versions, id, erasure.receipt.person)
      }
    }
  }

  // The confirmation is logged only when every file that still held the values has been rewritten.
  claim before LogFiles.append(_, _) {
    was.unconfirmed is some(begun)
      and has_rewritten_all(was.history, was.commit_files, begun.person)
  }

  // Nobody gets the store until the values are gone from it, and the receipt is the one that was
  // logged.
  claim if succeeds and was.unconfirmed is some(begun) {
    has_rewritten_all(was.history, was.commit_files, begun.person)
      and result.receipts == was.receipts() + [begun]
      and result.engine.history.is_erasure_of(was.history, begun.person)
  }

  claim if succeeds and was.unconfirmed is none { identical(result.engine.history, was.history) }
  claim before entry.encode(written) {
    was.unconfirmed is some(begun) and is_clean(written, was.history, begun.person)
  }

  // Once it may have written anything, a failure says whose erasure is still unconfirmed.
  claim if fails and FoundLog.open called and was.unconfirmed is some(begun) {
    fails Unconfirmed(told) and told.person == begun.person
  }

  // The markers can match an unconfirmed receipt only once its erasure is done in memory.
  left_to_blank = replay.blank_the_rest()
  refuse_unsound_log(log, replay)

  receipts = replay.receipts()
  Replay { history, commit_files, unconfirmed, .. } = take replay
  opened = log.open() catch cause { fail_while_erasing(unconfirmed?.person, cause) }

  var store = Store { engine: Engine.new(history), receipts, commit_files, log: opened }
  if unconfirmed is some(receipt) {
    moments = moments_of(store.engine.history, left_to_blank)
    files = files_of(store.commit_files, moments)
    prove covers(files, was.history, was.commit_files, receipt.person)
    store.finish_erasure(receipt, files) catch cause { fail_while_erasing(receipt.person, cause) }
    Log.line("finished erasure {receipt.number}, which had been cut short")
  } else {
    store.log.note_receipts(store.receipts)
  }

  store
}

// Every reason to refuse a log that's damaged or has gone back in time. The first that applies
// gives the message. A folder that isn't a store, is in use or has a stray file is refused earlier.
fn refuse_unsound_log(log: FoundLog, replay: Replay) {
  spec reaches_checkpoint = log.checkpoint().receipts.is_prefix_of(replay.receipts())
    and log.checkpoint().moment <= replay.history.now()
  claim if succeeds { log.flaw is none and reaches_checkpoint }
  claim if fails Problem.lost_erasure(_) or fails Problem.lost_commit(_) { not reaches_checkpoint }

  // These two come first, since they leave the replay unfinished.
  if log.flaw is some(:missing(file)) { fail Problem.missing(file) }
  if log.flaw is some(:damaged(file, line, lost_erasure)) {
    receipt = lost_erasure else fail Problem.damaged(file, line)
    fail Problem.damaged_and_lost(file, line, receipt)
  }

  for index, receipt in log.checkpoint().receipts {
    if replay.confirmed.get(index)?.receipt != receipt { fail Problem.lost_erasure(receipt) }
  }

  now = replay.history.now()
  if now < log.checkpoint().moment { fail Problem.lost_commit(now + 1) }
  if not replay.markers_match_receipts() or replay.has_erased_value() { fail Problem.miscounted }

  // This comes last, since the others can say more of what was lost. With the rest of the log
  // sound, it's all that holds up an unconfirmed erasure.
  if log.flaw is some(:emptied(file)) {
    fail_while_erasing(replay.unconfirmed?.person, Problem.emptied(file))
  }
}
