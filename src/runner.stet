// Runs a script's commands on a store, and prints what came of each.
import io
import system { Stdout }
import ./field { Name }
import ./refusal { Refusal }
import ./script { Command, Step }
import ./store { Store }
import ./unconfirmed { Unconfirmed }
import ./views

pub type Outcome = done | refused

// A refusal is printed like any other answer. A failure of the store is passed on.
pub fn run(edit store: Store, command: Command) -> Outcome {
  proved require store.is_in_step()
  claim if succeeds { store.is_in_step() }

  perform(edit store, command) catch Refusal(refusal) {
    prefix = if command is :step(session, _) { "{session}: " } else { "" }
    Console.print("{prefix}refused: {refusal.message}")
    return :refused
  }

  :done
}

// Reports the transactions that the script left open, whose writes are lost.
pub fn finish(store: Store) -> Outcome {
  sessions = store.engine.unfinished_sessions()
  for session in sessions { Console.print("{session}: aborted, since the script ended") }
  if sessions.is_empty() { :done } else { :refused }
}

fn perform(edit store: Store, command: Command) {
  proved require store.is_in_step()

  match command {
    :step(session, step) => take_step(edit store, session, step)
    :get(lookup) => Console.print(views.get(store.engine.history, lookup))
    :show(owner, at) => print_all(views.show(store.engine.history, owner, at))
    :history(field) => print_all(views.versions(store.engine.history, field))
    :trace(lookup) => views.origins(store.engine.history, lookup, line => Console.print(line))
    :erase(person) => erase(edit store, person)
    :receipts => print_all(store.receipts.map(receipt => receipt.summary()))
  }
}

fn erase(edit store: Store, person: Name) {
  proved require store.is_in_step()

  // A closed pipe ends the program when earlier answers are flushed, which mustn't be midway.
  _ = Stdout.flush()
  match store.erase(person) {
    :issued(receipt, stopped) => {
      notices = stopped.map(session => "{session}: stopped by the erasure\n")
      io.write_stdout("{notices.join("")}{receipt.summary()}\n") catch error {
        fail Unconfirmed { person, cause: :output(error) }
      }
    }
    :repeated(receipt) => Console.print("nothing more to erase since {receipt.summary()}")
  }
}

fn print_all(lines: [Text]) {
  for line in lines { Console.print(line) }
}

fn take_step(edit store: Store, session: Name, step: Step) {
  proved require store.is_in_step()

  match step {
    :begin => store.engine.begin(session)
    :get(lookup) => {
      content = store.engine.get(session, lookup.field, lookup.at)
      Console.print("{session}: {views.field_line(lookup.field, content)}")
    }
    :set(field, value) => store.engine.set(session, field, value)
    :copy_value(from, to) => store.engine.copy_value(session, from.field, from.at, to)
    :compose(field, template) => store.engine.compose(session, field, template)
    :delete(field) => store.engine.delete(session, field)
    :savepoint(name) => store.engine.mark_savepoint(session, name)
    :roll_back_to(name) => store.engine.roll_back_to(session, name)
    :commit => match store.commit(session) {
      some(moment) => Console.print("{session}: committed moment {moment}")
      none => Console.print("{session}: committed, with nothing to write")
    }
    :abort => store.engine.abort(session)
  }
}
