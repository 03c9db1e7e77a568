// Why a script's line was refused. A refused line changes nothing, except that a commit ends its
// transaction.
pub table Refusal | message: Str {
  not_open        | "no transaction is open"
  already_open    | "a transaction is already open"
  future          | "that moment hasn't come yet"
  no_value        | "there's no value to copy"
  too_large       | "the value would be too large"
  no_savepoint    | "there's no such savepoint"
  conflict        | "another commit changed the same field first"
  stopped         | "an erasure stopped this transaction"
  nothing_held    | "the store holds no value of that person's"
}
