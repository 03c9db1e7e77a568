// The storage engine: the versions and sessions in memory, kept in step with the log on disk.
//
// An erasure logs its receipt, rewrites each file that holds the values, and logs its confirmation.
// If it's cut short in between, the next `open` finishes it, and the receipt still has the whole
// count.
import ./engine { Engine }
import ./entry { Commit, Entry }
import ./field { Name }
import ./history { History, VersionId, is_blanked, must_blank, must_erase, original_is_kept }
import ./log_files { FoundLog, LogFiles, OutOfPlace }
import ./markers { LoggedReceipt }
import ./problem { Problem }
import ./receipt { Receipt }
import ./refusal { Refusal }
import ./unconfirmed { Unconfirmed, fail_while_erasing }

part store/opening, store/replay

// After a failure other than a Refusal, memory may be ahead of the disk, so drop the store.
pub unique type Store {
  pub engine: Engine,  // Commit and erase through the store, or the change isn't saved.
  pub readonly receipts: List<Receipt>,  // Those that are confirmed.
  commit_files: List<Int>,  // The file that holds each commit.
  log: LogFiles,
}

// Whether every commit in memory is in a file.
pub spec fn Store.is_in_step(self) -> Bool { @commit_files.size == @engine.history.now() }

// The answer to a request to erase. A receipt is repeated if there was nothing more to erase.
pub type Confirmation = issued(Receipt, stopped: List<Name>) | repeated(Receipt)

// Returns the new moment once it's durable, or none if the transaction wrote nothing.
pub fn Store.commit(edit self, session: Name) -> Size? {
  proved require @is_in_step()
  claim if succeeds or fails Refusal(_) { @is_in_step() }

  // The commit is logged as it is in memory, and the store remembers the file that took it.
  claim (old @commit_files).is_prefix_of(@commit_files)
  claim if succeeds and result is some(made) {
    any LogFiles.append(_, logged) returned file {
      @commit_files.get(made - 1) == file
        and logged is :commit(commit)
        and commit.moment == made
        and matches_history(@engine.history, commit)
    }
  }

  moment = try @engine.commit(session)
  @commit_files.push(@log.append(commit_entry(@engine.history, moment)))
  moment
}

// Returns once the erasure is confirmed. If there's nothing to erase it writes nothing, so a
// mistyped name gets no receipt, and a repeated request gets the same one.
pub fn Store.erase(edit self, person: Name) -> Confirmation {
  proved require @is_in_step()
  claim @is_in_step() and @commit_files == old @commit_files
  claim before LogFiles.rewrite(_, _, _) { LogFiles.append returned _ }
  claim if succeeds and result is :issued(_, _) { Store.finish_erasure returned _ }

  // No receipt is given, even a repeated one, unless the folder has been checked.
  claim if succeeds { LogFiles.refuse_changes returned _ }

  // It rewrites every file that holds a version to blank before it confirms, and no other file.
  spec was = old @engine.history
  spec commit_files = old @commit_files
  claim before LogFiles.append(_, logged) {
    logged is :erasure_begun(_) or has_rewritten_all(was, commit_files, person)
  }

  claim if succeeds { has_rewritten_all(was, commit_files, person) }
  claim before LogFiles.rewrite(_, file, _) {
    holds_version_to_blank(was, commit_files, person, file)
  }

  // In memory and in each commit that it writes back, those versions are blanked and no others.
  claim @engine.history.is_erasure_of(was, person)
  claim before entry.encode(written) { is_clean(written, was, person) }

  // Whoever has a value in the store gets a new receipt, which is the one that was logged.
  spec held = range_list(0, was.versions.size).count(id => must_erase(was.versions, id, person))
  claim if fails Refusal(_) or (succeeds and result is :repeated(_)) { held == 0 }
  claim if succeeds and result is :issued(given, _) {
    given.person == person
      and given.versions == held
      and any LogFiles.append(_, logged) returned _ { logged == :erasure_begun(given) }
  }

  // A new receipt is in the checkpoint before it's given, along with the earlier ones.
  claim if succeeds and result is :issued(given, _) {
    @log.checkpoint().receipts == old @receipts + [given]
  }

  // A repeated receipt is that person's own.
  claim if succeeds and result is :repeated(given) {
    given.person == person and @receipts.has(given)
  }

  // If it fails, it either has tried to write nothing or says that it may have begun.
  claim if fails and (LogFiles.append called or LogFiles.rewrite called) {
    fails Unconfirmed(told) and told.person == person
  }

  effects = @engine.erase(person)
  if effects.blanked.is_empty() and effects.stopped.is_empty() {
    earlier = @receipts.last_where(each => each.person == person) else fail Refusal.nothing_held
    @log.refuse_changes()
    return :repeated(earlier)
  }

  moments = moments_of(@engine.history, effects.blanked)
  files = files_of(@commit_files, moments)
  prove covers(files, was, commit_files, person)
  receipt = Receipt {
    number: @receipts.size + 1,
    person,
    versions: effects.blanked.size,
    copies: effects.blanked.count(id => @engine.history.versions[id].field.owner != person),
    log_entries: moments.size,
    files: files.size,
    transactions: effects.stopped.size,
  }

  // Even an append that fails may leave its entry in the log, for the next run to carry out.
  {
    _ = @log.append(:erasure_begun(receipt))
    @finish_erasure(receipt, files)
  } catch cause {
    fail_while_erasing(person, cause)
  }

  :issued(receipt, effects.stopped)
}

// Brings these files in line with the history, which has its markers already.
fn Store.finish_erasure(edit self, take receipt: Receipt, files: [Int]) {
  claim if succeeds { LogFiles.append returned _ }

  // All that it logs is this erasure's confirmation, once the folder has been checked.
  claim before LogFiles.append(_, logged) {
    logged == :erasure_confirmed((old receipt).number) and LogFiles.refuse_changes returned _
  }

  // The confirmation is logged only when every one of the files has been rewritten.
  claim before LogFiles.append(_, _) {
    every listed in files { is_rewritten(listed) }
  }

  claim if succeeds {
    every listed in files { is_rewritten(listed) }
  }

  claim if succeeds { @receipts == old @receipts + [old receipt] }
  claim if succeeds { @log.checkpoint().receipts == @receipts }
  claim identical(@engine, old @engine)

  // The checkpoint never gets ahead of the log.
  claim before LogFiles.note_receipts(_, _) { LogFiles.append returned _ }

  // No commit is written back as the file had it.
  claim before entry.encode(written) {
    if written is :commit(commit) { matches_history(old @engine.history, commit) }
  }

  // Newest first, so that no copy on disk ever outlives its original. A history refuses those.
  for position, file in reverse files {
    // Without this, the proofs in `erase` and `recover` are found only some of the time.
    invariant every listed in files[position..] { is_rewritten(listed) }

    @log.rewrite(file, found => {
      :commit(commit) = found else return found
      commit_entry(@engine.history, commit.moment)
    })
  }

  @log.refuse_changes()
  _ = @log.append(:erasure_confirmed(receipt.number))
  @receipts.push(receipt)
  @log.note_receipts(@receipts)
}

fn commit_entry(history: History, moment: Size) -> Entry {
  :commit(Commit { moment, versions: history.committed_at(moment) })
}

// Both of these take their items oldest first, and return each answer once.
fn moments_of(history: History, ids: [VersionId]) -> List<Size> {
  claim every id in ids { result.has(history.moment_of(id)) }
  claim every moment in result {
    any id in ids { history.moment_of(id) == moment }
  }

  var moments = ids.map(id => history.moment_of(id))
  moments.dedup()
  moments
}

fn files_of(commit_files: [Int], moments: [Size]) -> List<Int> {
  claim every moment in moments {
    commit_files.get(moment - 1) is some(file) and result.has(file)
  }

  claim every file in result {
    any moment in moments { commit_files.get(moment - 1) == file }
  }

  var files = moments.map(moment => commit_files[moment - 1])
  files.dedup()
  files
}

// Whether a file holds a version that erasing the person has to blank.
spec fn holds_version_to_blank(
  history: History,
  commit_files: [Int],
  person: Name,
  file: Int,
) -> Bool {
  any id in 0..history.versions.size {
    must_erase(history.versions, id, person) and commit_files.get(history.moment_of(id) - 1) == file
  }
}

spec fn is_rewritten(file: Int) -> Bool {
  any LogFiles.rewrite(_, rewritten, _) returned _ { rewritten == file }
}

// Whether these files include every one that holds a version that erasing the person has to blank.
spec fn covers(files: [Int], history: History, commit_files: [Int], person: Name) -> Bool {
  every id in 0..history.versions.size {
    if must_erase(history.versions, id, person) {
      commit_files.get(history.moment_of(id) - 1) is some(file) and files.has(file)
    }
  }
}

// Whether each version that erasing the person has to blank is in a file that has been rewritten.
spec fn has_rewritten_all(history: History, commit_files: [Int], person: Name) -> Bool {
  every id in 0..history.versions.size {
    if must_erase(history.versions, id, person) {
      commit_files.get(history.moment_of(id) - 1) is some(file) and is_rewritten(file)
    }
  }
}

// If an entry is a commit, it's that moment's whole commit, with markers for just the person's
// values.
spec fn is_clean(written: Entry, was: History, person: Name) -> Bool {
  :commit(commit) = written else return true
  1 <= commit.moment <= was.now()
    and commit.versions.size == was.committed_at(commit.moment).size
    and is_blanked(commit.versions, was.size_at(commit.moment - 1), was, person)
}

spec fn matches_history(history: History, commit: Commit) -> Bool {
  1 <= commit.moment <= history.now() and commit.versions == history.committed_at(commit.moment)
}
