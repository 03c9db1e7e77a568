// Changes a script's file just before each of its run's file operations in turn.
import sim
import server/scenarios { CommandResult, main_host, remove_file, run_command, write_file }
import ./disk
import ./scenes { run, with_empty_store }

// It takes several reads, and the first of them ends inside the name.
fn script_for(person: Str) -> Text {
  "#{"-".repeat(4086)}\nerase {person}\n#{"-".repeat(70_000)}\nshow\n"
}

type Change = same_size | shorter | longer | added_to | emptied | removed

fn apply(change: Change) {
  text = match change {
    :same_size => script_for("c22")
    :shorter => script_for("c11").replace("#-", "#")
    :longer => script_for("c11").replace("#-", "#--")
    :added_to => script_for("c11") + "erase c22\n"
    :emptied => ""
    :removed => return remove_file("script")
  }

  main_host().edit_disk(fake => fake.write_file("script", text))
}

fn with_script(scene: fn()) {
  with_empty_store(() => {
    sets = ["c1", "c11", "c111", "c12", "c22"].map(person => "s: set {person}/name \"kept\"\n")
    expect run("s: begin\n{sets.join("")}s: commit").exit_code == 0
    write_file("script", script_for("c11"))
    scene()
  })
}

const answers = """
  receipt 1: erased c11: 1 version (0 copies), 1 log entry, 1 file, 0 transactions stopped
  moment 1
    c1/name = "kept"
    c11/name = [erased]
    c111/name = "kept"
    c12/name = "kept"
    c22/name = "kept"

  """

const operation_limit = 250

test "whenever a script changes, it runs as it stood or not at all" with scenarios {
  set_time_limit(120s)
  with_script(() => {
    log = disk.log_texts()

    // The run has begun once it has opened the script and looked at it.
    (change, operation) = (each(Change.all), each(3..=operation_limit))
    (result, changed) = sim.pause_at_file_operation(
      operation,
      1m,
      () => run_command("run db script"),
      _ => apply(change),
    )

    if operation == operation_limit { expect changed is none }
    if result.exit_code == 2 {
      expect result.stdout == "" and result.stderr.contains("changed")
      expect disk.log_texts() == log
    } else {
      expect result == CommandResult { stdout: answers }
    }
  })
}
