// The storage engine: the versions and sessions in memory, kept in step with the log on disk.
import ./engine { Engine }
import ./entry { Commit, Entry }
import ./field { Name }
import ./history { History }
import ./log_files { LogFiles, OutOfPlace }

// After a failure other than a Refusal, memory may be ahead of the disk, so drop the store.
pub unique type Store {
  pub engine: Engine,  // Commit through the store, or the commit isn't saved.
  log: LogFiles,
}

// What the log's entries add up to.
type Replay { history: History }

pub fn open(folder: Path) -> Store {
  var replay = Replay { history: History.new() }
  log = log_files.open(folder, (_, found) => replay.apply(found))
  Store { engine: Engine.new(take replay.history), log }
}

fn Replay.apply(edit self, found: Entry) {
  match found {
    :commit(commit) => {
      if commit.moment != @history.now() + 1 { fail OutOfPlace {} }
      @history.append(commit.versions) catch _ { fail OutOfPlace {} }
    }
  }
}

// Returns the new moment once it's durable, or none if the transaction wrote nothing.
pub fn Store.commit(edit self, session: Name) -> Size? {
  claim if succeeds and result is not none { LogFiles.append returned _ }

  moment = try @engine.commit(session)
  _ = @log.append(commit_entry(@engine.history, moment))
  moment
}

fn commit_entry(history: History, moment: Size) -> Entry {
  :commit(Commit { moment, versions: history.committed_at(moment) })
}
