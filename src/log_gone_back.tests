// Takes a store's log back in time between runs, by removing or cutting its files, or putting old
// ones back.
import server/scenarios {
  CommandResult, becomes_true, count_files_containing, power_loss, read_file, remove_file,
  run_command, start_command, write_file,
}
import ./disk { Layout, log_path }
import ./intake { ada_receipt, every_moment, may_have_begun, with_intake }
import ./scenes { run, with_empty_store }
import ./tampering { ada_entry, add_cy, bob_entry, bob_snapshot, with_log }

fn commit_of(person: Str) -> Text { "s: begin\ns: set {person}/name \"{person}'s\"\ns: commit\n" }

fn missing(file: Int) -> CommandResult {
  CommandResult { exit_code: 3, stderr: "lethe: \"{file.zero_pad(6)}.log\" is missing\n" }
}

test "a store that has lost its last file, or all of them, is refused" with scenarios {
  with_empty_store(:one_entry_each, () => {
    expect run(commit_of("ada").repeat(3)).exit_code == 0
    remove_file("db/000003.log")
    expect run(commit_of("bob")) == missing(3)
    expect run_command("erase db ada") == missing(3)

    remove_file("db/000002.log")
    remove_file("db/000001.log")
    expect run("show") == missing(1)
  })
}

fn lost(receipt: Int, person: Str) -> CommandResult {
  CommandResult {
    exit_code: 3,
    stderr: "lethe: the log no longer has the erasure of {person} that receipt {receipt} confirmed\n",
  }
}

test "a log from before an erasure is refused" with scenarios {
  with_empty_store(:one_file, () => {
    expect run(commit_of("ada")).exit_code == 0
    backup = disk.log_texts()[0]
    expect run_command("erase db ada").exit_code == 0
    write_file("db/000001.log", each(backup, ""))
    expect run("show\nreceipts\n") == lost(1, "ada")
  })
}

test "an earlier file that's put back after an erasure is never read out" with scenarios {
  with_intake(() => {
    name = "db/00000{each(1, 2, 4)}.log"
    backup = read_file(name) else panic("the intake wrote it")
    expect run_command("erase db ada").exit_code == 0
    write_file(name, backup)

    result = run(every_moment)
    expect result.exit_code == 3 and result.stdout == ""
  })
}

test "a killed erasure isn't confirmed in a store that's refused" with scenarios {
  with_intake(() => {
    backup = disk.log_texts()[0]
    expect run_command("erase db ada").exit_code == 0
    sound = disk.log_texts()[0]
    settings = disk.settings_text()
    bob_receipt = run_command("erase db bob").stdout

    // Bob's erasure was killed before it reached the first file, which is then swapped by mistake.
    write_file(disk.settings_path, settings)
    remove_file("db/000008.log")
    write_file("db/000001.log", backup)
    expect run("receipts").exit_code == 3

    write_file("db/000001.log", sound)
    expect run("receipts") == CommandResult {
      stdout: ada_receipt + bob_receipt,
      stderr: "finished erasure 2, which had been cut short\n",
    }

    expect count_files_containing("bob@example.org") == 0
  })
}

test "a file with someone else's markers in place of Ada's is refused" with scenarios {
  with_empty_store(:one_entry_each, () => {
    write_file("db/000001.log", first_release_log)
    settings = disk.settings_text()
    expect run_command("erase db bob").exit_code == 0
    without_bob = disk.log_texts()[0]

    // The whole folder is restored, which can't be noticed.
    write_file(disk.settings_path, settings)
    write_files([first_release_log, none, none])
    expect run_command("erase db ada").exit_code == 0

    write_file("db/000001.log", without_bob)
    result = run("show")
    expect result.stdout == "" and result.exit_code == 3
    expect result.stderr.contains("the blank markers don't match the receipts")
  })
}

test "a list that's put back with one part more, or one less, is refused" with scenarios {
  with_empty_store(:one_entry_each, () => {
    play(
      Person.all.map(person => Step.commit(person)) + [:add_name(:ada, :cy), :add_name(:bob, :cy)]
    )
    (settings, whole) = (disk.settings_text(), read_files(9))
    other_pasts = play_with_backups([:erase(:bob), :erase(:ada)])

    write_file(disk.settings_path, settings)
    write_files(whole)
    play([:erase(each(Person.ada, Person.cy))])
    var files = read_files(7)
    files[4] = each(whole[4], some(other_pasts[0][4]), some(other_pasts[1][4]))
    _ = refusal_of(files)
  })
}

test "a commit from before a receipt can't be lost, though no commit follows it" with scenarios {
  with_empty_store(:one_entry_each, () => {
    play([:commit(:ada), :commit(:bob), :erase(:ada)])
    write_file("db/000002.log", "")
    expect run(commit_of("cy"))
      == CommandResult { exit_code: 3, stderr: "lethe: the log no longer has moment 2\n" }
  })
}

const first_release_log = "a2520383\t"
  + `{"commit":{"moment":1,"versions":[{"field":"ada/name","content":{"value":"Ada Quill"}},`
  + `{"field":"bob/name","content":{"value":"Bob Marsh"}}]}}`
  + "\n"

test "a store from the first release opens, and then can't lose an erasure" with scenarios {
  with_empty_store(:one_file, () => {
    make_first_release(:one_file)
    write_file("db/000001.log", first_release_log)
    stdout = """
      receipt 1: erased ada: 1 version (0 copies), 1 log entry, 1 file, 0 transactions stopped
      moment 1
        ada/name = [erased]
        bob/name = "Bob Marsh"

      """
    expect run("erase ada\nshow\n") == CommandResult { stdout }

    write_file("db/000001.log", first_release_log)
    expect run("show\nreceipts\n") == lost(1, "ada")
    expect run_command("erase db bob") == lost(1, "ada")
  })
}

test "whatever fails as a store gets its first checkpoint, it opens and is protected"
    with scenarios {
  with_empty_store(:one_entry_each, () => {
    play([:commit(:ada), :erase(:ada), :commit(:bob)])
    listing = run(survey)
    make_first_release(:one_entry_each)
    if simulate(() => run(survey)).stdout == "" { expect run(survey) == listing }

    power_loss()
    files = read_files(4)
    expect refusal_of(files[..3] + [none]) == missing(4)
    expect refusal_of([files[0], "", "", files[3]]) == lost(1, "ada")
    expect run(survey) == listing
  })
}

type Person = ada | bob | cy

type Step =
  | commit(Person)
  | copy_name(from: Person, to: Person)
  | add_name(from: Person, to: Person)
  | erase(Person)

type Steps = List<Step> where it.size <= 8

fn Step.script(self) -> Text {
  match self {
    :commit(person) => commit_of(person.name)
    :copy_name(from, to) => "s: begin\ns: copy {from.name}/name to {to.name}/name\ns: commit\n"
    :add_name(from, to) => {
      template = "\{{to.name}/name} and \{{from.name}/name}"
      "s: begin\ns: compose {to.name}/name \"{template}\"\ns: commit\n"
    }
    :erase(person) => "erase {person.name}\n"
  }
}

// A step may be refused, but the store mustn't fail.
fn play(steps: [Step]) {
  expect run(steps.map(step => step.script()).join("")).stderr == ""
}

// Leaves the folder as the first release did, with nothing but the log to say how far the log goes.
fn make_first_release(layout: Layout) {
  write_file(disk.settings_path, "\{\"file_bytes\":{layout.file_bytes}}")
}

// Each file's text, or none if it's gone.
type Files = List<Text?>

fn read_files(count: Size) -> Files { List.filled_by(count, index => read_file(log_path(index))) }

fn write_files(files: Files) {
  for index, file in files {
    if file is some(text) {
      write_file(log_path(index), text)
    } else {
      remove_file(log_path(index))
    }
  }
}

const survey = "show\nreceipts\nhistory ada/name\nhistory bob/name\nhistory cy/name"

// Returns the refusal of a log with these files, which has to leave them alone. With the right
// files back, the store has to open.
fn refusal_of(files: Files) -> CommandResult {
  right_files = read_files(files.size)
  settings = disk.settings_text()
  write_files(files)
  refusal = run(survey)
  expect refusal.exit_code == 3 and refusal.stdout == ""
  expect run_command("erase db ada") == refusal
  expect read_files(files.size) == files and disk.settings_text() == settings

  write_files(right_files)
  expect run(survey).exit_code == 0
  refusal
}

test "whichever files are removed, the first of them is named" (
  layout: Layout,
  steps: Steps,
  is_first_release: Bool,
  first: u8,
  kept_after: List<Bool>,
) with scenarios {
  with_empty_store(layout, () => {
    play([Step.commit(:ada)] + steps)
    if is_first_release {
      make_first_release(layout)
      expect run("") == CommandResult {}
    }

    var files = read_files(disk.log_texts().size)
    gone = Int(first) % files.size
    for index in gone..files.size {
      if kept_after.get(index - gone - 1) != true { files[index] = none }
    }

    expect refusal_of(files) == missing(gone + 1)
  })
}

test "whatever fails, a commit that has been confirmed or shown can't lose its file"
    with scenarios {
  with_empty_store(:one_entry_each, () => {
    earlier = each(0, 1)
    expect run(commit_of("ada").repeat(earlier)).exit_code == 0
    is_confirmed = simulate(() => run(commit_of("bob"))).stdout != ""
    if not is_confirmed and run("get bob/name").stdout != "bob/name = \"bob's\"\n" {
      expect run(commit_of("bob")).stdout == "s: committed moment {earlier + 1}\n"
    }

    power_loss()
    expect refusal_of(read_files(earlier) + [none]) == missing(earlier + 1)
  })
}

test "whichever file has no whole entry left, the store is refused" (
  layout: Layout,
  steps: Steps,
  from_end: u8,
  kept: u16,
  zeros: u8,
  has_begun_next: Bool,
) with scenarios {
  with_empty_store(layout, () => {
    play([Step.commit(:ada)] + steps)
    texts = disk.log_texts()
    index = texts.size - 1 - Int(from_end) % texts.size
    first_entry = texts[index].lines()[0]
    var files = read_files(texts.size + 1)
    files[index] = first_entry[..Int(kept) % first_entry.size] + "\0".repeat(zeros)

    // A file that a crash left empty shows that the one before it was used, with no checkpoint.
    if has_begun_next {
      files[texts.size] = ""
      make_first_release(layout)
    }

    _ = refusal_of(files)
  })
}

test "an emptied last file gets the store refused, until its entry is back" with scenarios {
  refusal = CommandResult {
    exit_code: 3,
    stderr: "lethe: \"000002.log\" has held an entry, and no longer has a whole one\n",
  }

  with_log(:one_entry_each, counted: 2, ["{ada_entry}\n", ""], () => {
    expect run(add_cy) == refusal
    write_file(log_path(1), bob_entry[..40])
    expect run_command("erase db ada") == refusal
    expect disk.log_texts() == ["{ada_entry}\n", Text(bob_entry[..40])]

    write_file(log_path(1), bob_entry)
    expect run("receipts\nshow\n{add_cy}")
      == CommandResult { stdout: "{bob_snapshot}s: committed moment 3\n" }
  })
}

test "a refusal for an emptied file tells of an erasure that's unconfirmed" with scenarios {
  with_intake(() => {
    // The run was killed once the checkpoint had the confirmation's file, but not yet the receipt.
    settings = disk.settings_text().replace(`"files":4`, `"files":6`)
    expect run_command("erase db ada").exit_code == 0
    write_file(disk.settings_path, settings)
    write_file("db/000006.log", "")

    cause = `lethe: "000006.log" has held an entry, and no longer has a whole one`
    expect run("show") == CommandResult { exit_code: 3, stderr: cause + may_have_begun }
  })
}

test "a file that has never held an entry isn't missed" with scenarios {
  with_empty_store(:one_entry_each, () => {
    earlier = each(0, 1)
    expect run(commit_of("ada").repeat(earlier)).exit_code == 0
    write_file(log_path(earlier), each("", "0123"))
    listing = run(survey).stdout
    remove_file(log_path(earlier))
    expect run(survey) == CommandResult { stdout: listing }
  })
}

test "a run that waited for its turn misses a file that was started meanwhile" with scenarios {
  with_empty_store(:one_entry_each, () => {
    first = start_command("run db")
    first.type_text(commit_of("ada"))
    expect becomes_true(1s, () => first.stdout().ends_with("moment 1\n"))
    second = start_command("erase db ada")
    expect second.wait_for_exit(1s) is none

    first.type_text(commit_of("bob"))
    expect becomes_true(1s, () => first.stdout().ends_with("moment 2\n"))
    remove_file("db/000002.log")
    first.close_input()
    expect second.wait_for_exit(1m) == 3 and second.stderr() == missing(2).stderr
  })
}

// Returns the log as it was after each step.
fn play_with_backups(steps: [Step]) -> List<List<Text>> {
  steps.map(step => {
    play([step])
    disk.log_texts()
  })
}

// What becomes of one of the log's files.
type Fate = kept | put_back(backup: u8) | cut(size: u16)

fn Fate.text(self, backups: [List<Text>], index: Size) -> Text {
  text = disk.log_texts()[index]
  match self {
    :kept => text
    :put_back(backup) => backups[Int(backup) % backups.size].get(index) else ""
    :cut(size) => Text(text[..Int(size) % text.size])
  }
}

fn erasure_lines(texts: [Text]) -> List<Text> {
  texts.flat_map(
    text => text.lines().filter(line => line.contains("erasure_")).map(line => "{line}\n")
  )
}

// Tries the store with these texts in its files, and then puts the right ones back.
fn check_gone_back(texts: [Text]) {
  (right, listing, receipts) = (disk.log_texts(), run(survey).stdout, run("receipts"))
  files: Files = texts.map(text => some(text))

  // The log's last entry counts without its newline.
  ended = texts + ["{texts[texts.size - 1]}\n"]
  if erasure_lines(right).any(line => not ended.any(text => text.contains(line))) {
    expect refusal_of(files).stderr.contains(" receipt ")
    return
  }

  write_files(files)
  result = run(survey)
  if result.exit_code == 0 {
    // All that can go unnoticed is the end of the last file, after its first entry.
    last = right.size - 1
    expect texts[..last] == right[..last] and right[last].starts_with(texts[last])
    expect texts[last].starts_with(right[last].lines()[0])
    expect run("receipts") == receipts
    for line in result.stdout.lines() {
      if line.contains(" at ") { expect listing.contains(line) }
    }
  } else {
    expect result.exit_code == 3 and result.stdout == "" and texts != right
  }

  write_files(right.map(text => some(text)))
}

test "whichever files are put back or cut, nothing before the latest receipt is undone" (
  layout: Layout,
  before: Steps,
  after: Steps,
  fates: List<Fate>,
  is_first_release: Bool,
) with scenarios {
  set_time_limit(120s)
  with_empty_store(layout, () => {
    backups = play_with_backups([Step.commit(:ada)] + before + [Step.erase(:ada)] + after)
    if is_first_release { make_first_release(layout) }

    // The first fate is the last file's. Each is tried alone, and then all of them together.
    right = disk.log_texts()
    var together = copy right
    for distance, fate in fates.first_items(right.size) {
      index = right.size - 1 - distance
      var alone = copy right
      alone[index] = fate.text(backups, index)
      check_gone_back(alone)
      together[index] = alone[index]
    }

    check_gone_back(together)
  })
}

test "no file but the last can lose its end unnoticed" with scenarios {
  with_empty_store(each(Layout.all), () => {
    play([:commit(:ada), :commit(:bob), :erase(:ada), :commit(:cy), :commit(:cy), :erase(:bob)])
    var texts = disk.log_texts()
    edit text = texts[each(0..texts.size)]
    text.truncate((text.trim_end().find_last('\n') else -1) + 1)
    check_gone_back(texts)
  })
}

test "whichever files come from another past, the person stays erased" (
  layout: Layout,
  shared_steps: Steps,
  other_steps: Steps,
  is_kept: List<Bool>,
) with scenarios {
  with_empty_store(layout, () => {
    play(shared_steps + Person.all.map(person => Step.commit(person)))
    (settings, backup) = (disk.settings_text(), disk.log_texts())
    play([Step.erase(:bob)] + other_steps)
    other_past = disk.log_texts()

    write_file(disk.settings_path, settings)
    write_files(List.filled_by(other_past.size, index => backup.get(index)))
    play([:erase(:ada)])
    listing = run("history ada/name")
    for index, text in other_past.first_items(backup.size) {
      if is_kept.get(index) != true { write_file(log_path(index), text) }
    }

    result = run("history ada/name")
    expect result == listing or (result.exit_code == 3 and result.stdout == "")
  })
}

test "whatever fails, an erasure can't be lost once its receipt has been printed" with scenarios {
  with_empty_store(each(Layout.one_entry_each, Layout.one_file), () => {
    expect run(commit_of("ada")).exit_code == 0
    backup = disk.log_texts()
    if simulate(() => run_command("erase db ada")).stdout == "" and run("receipts").stdout == "" {
      expect run_command("erase db ada").stdout.starts_with("receipt 1: ")
    }

    power_loss()
    files: Files = List.filled_by(disk.log_texts().size, index => some(backup.get(index) else ""))
    expect refusal_of(files) == lost(1, "ada")
  })
}
