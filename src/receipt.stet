// The count of what an erasure removed.
import ./field { Name }

// Erasures are numbered from 1.
pub data Receipt {
  number: Size,
  person: Name,
  versions: Size,  // Those that had a part blanked, in the person's fields and elsewhere.
  copies: Size,    // Those of the versions that were in other owners' fields.
  log_entries: Size,
  files: Size,
  transactions: Size,
}

pub fn Receipt.summary(self) -> Text {
  "receipt {@number}: erased {@person}: "
    + "{@versions.with_noun("version", "versions")} ({@copies.with_noun("copy", "copies")}), "
    + "{@log_entries.with_noun("log entry", "log entries")}, {@files.with_noun("file", "files")}, "
    + "{@transactions.with_noun("transaction", "transactions")} stopped"
}
