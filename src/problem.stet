// Why a store can't be made, opened or trusted any longer.
import ./file_names { file_name }
import ./receipt { Receipt }

pub type Problem =
  | not_a_store
  | not_empty
  | in_use
  | stray(name: Text)
  | missing(file: Int)
  | emptied(file: Int)
  | damaged(file: Int, line: Int)
  | changed(file: Int)
  | miscounted
  | lost_commit(moment: Int)
  | lost_erasure(Receipt)
  | damaged_and_lost(file: Int, line: Int, Receipt)

pub Problem is Shown {
  fn text(self) -> LogLine {
    match self {
      :not_a_store => "that folder isn't a store, or its settings.json is damaged"
      :not_empty => "a new store needs an empty folder"
      :in_use => "another run is using the store"
      :stray(name) => "{name} isn't one of the store's files, so move it out of the folder"
      :missing(file) => "{file_name(file)} is missing"
      :emptied(file) => "{file_name(file)} has held an entry, and no longer has a whole one"
      :damaged(file, line) => "{file_name(file)} is damaged at line {line}"
      :changed(file) => "{file_name(file)} was changed by something else during this run"
      :miscounted =>
        "the blank markers don't match the receipts, as if an old file had been put back"
      :lost_commit(moment) => "the log no longer has moment {moment}"
      :lost_erasure(lost) =>
        "the log no longer has the erasure of {lost.person} that receipt {lost.number} confirmed"
      :damaged_and_lost(file, line, lost) =>
        "{Problem.damaged(file, line)}, and {Problem.lost_erasure(lost)}"
    }
  }
}
