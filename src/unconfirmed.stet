// The failure of an erasure that may already be in the log, and have blanked values.
import io
import system
import ./field { Name }

pub data Unconfirmed { person: Name, cause: Cause }

// Either the store failed, or it did its work and the receipt couldn't be printed.
pub type Cause = store(LogLine) | output(io.Error)

pub Unconfirmed is Shown {
  fn text(self) -> LogLine {
    cause: LogLine = match @cause {
      :store(message) => message
      :output(error) => "{error}"
    }

    erasure: LogLine = "the erasure of {system.unquoted_line(@person)}"
    "{cause}; {erasure} may have begun, and isn't confirmed, so ask for it again"
  }
}

// Passes on a failure of the store, as Unconfirmed if there's a person whose erasure is under way.
pub fn fail_while_erasing<E: Shown>(person: Name?, take cause: E) -> never fails E | Unconfirmed {
  if person is some(name) { fail Unconfirmed { person: name, cause: :store("{cause}") } }
  fail cause
}
