import ./samples { composed, copied, link, named, row, typed }
import ./template { parse_template }

// Ada's address is "old" at moment 1 and "new" at moment 2. Ann and Ben have each begun.
fn desk() -> Engine {
  var history = History.new()
  history.append([typed("ada/email", "old"), typed("bob/email", "bob's")])
  history.append([typed("ada/email", "new")])

  var engine = Engine.new(history)
  engine.begin("ann")
  engine.begin("ben")
  engine
}

test "a transaction sees its snapshot and its own writes" {
  var engine = desk()
  engine.set("ann", named("ada/email"), "newest")
  engine.delete("ann", named("bob/email"))
  expect engine.get("ann", named("ada/email")) == :value("newest")
  expect engine.get("ann", named("ada/email"), at: 2) == :value("new")
  expect engine.get("ann", named("bob/email")) == :deleted
  expect engine.commit("ann") == 3

  expect engine.get("ben", named("ada/email")) == :value("new")
  expect engine.get("ben", named("ada/email"), at: 3) fails Refusal.future
  expect engine.commit("ben") is none
}

test "the first of two writers wins" {
  var engine = desk()
  engine.set("ann", named("ada/email"), "ann's")
  engine.delete("ben", named("ada/email"))
  expect engine.commit("ben") == 3
  expect engine.commit("ann") fails Refusal.conflict
  expect engine.history.now() == 3 and engine.unfinished_sessions() == []
}

test "a copy remembers its source, even one that the transaction overwrites" {
  var engine = desk()
  engine.copy_value("ann", named("ada/email"), 1, named("desk/draft"))
  engine.copy_value("ann", named("desk/draft"), none, named("desk/mail"))
  engine.set("ann", named("desk/draft"), "blank")

  engine.set("ben", named("bob/phone"), "555")  // This takes the id that Ann would have had.
  expect engine.commit("ben") == 3
  expect engine.commit("ann") == 4
  expect engine.history.versions[4..]
    == [copied("desk/draft", "old", 0), copied("desk/mail", "old", 4), typed("desk/draft", "blank")]
}

test "only a value can be copied" {
  var engine = desk()
  engine.delete("ann", named("bob/email"))
  from = named(each("bob/email", "bob/phone"))
  expect engine.copy_value("ann", from, none, named("desk/mail")) fails Refusal.no_value
}

test "a session has one transaction at a time, and an abort drops it" {
  var engine = desk()
  expect engine.begin("ann") fails Refusal.already_open
  engine.set("ann", named("ada/email"), "dropped")
  engine.abort("ann")
  expect engine.commit("ann") fails Refusal.not_open
  expect engine.history.now() == 2
}

type Contact =
  | reads
  | reads_the_past
  | reads_a_copy
  | copies
  | composes
  | writes
  | deletes
  | copies_in

test "an erasure stops a transaction that has touched the person, and no other" {
  var engine = desk()
  engine.copy_value("ann", named("ada/email"), none, named("desk/mail"))
  expect engine.commit("ann") == 3

  engine.begin("ann")
  engine.mark_savepoint("ann", "start")
  match each(Contact.all) {
    :reads => _ = engine.get("ann", named("ada/email"))
    :reads_the_past => _ = engine.get("ann", named("ada/email"), at: 1)
    :reads_a_copy => _ = engine.get("ann", named("desk/mail"))
    :copies => engine.copy_value("ann", named("desk/mail"), none, named("desk/spare"))
    :composes => engine.write_up("desk/spare", `To {desk/mail}`)
    :writes => engine.set("ann", named("ada/phone"), "555")
    :deletes => engine.delete("ann", named("ada/email"))
    :copies_in => engine.copy_value("ann", named("bob/email"), none, named("ada/referee"))
  }

  // Taking the step back makes no difference.
  if each(false, true) { engine.roll_back_to("ann", "start") }

  engine.copy_value("ben", named("bob/email"), none, named("desk/spare"))
  expect engine.erase("ada") == ErasureEffects { blanked: [0, 2, 3], stopped: ["ann"] }

  expect engine.get("ann", named("bob/email")) fails Refusal.stopped
  expect engine.mark_savepoint("ann", "late") fails Refusal.stopped
  expect engine.roll_back_to("ann", "start") fails Refusal.stopped
  expect engine.begin("ann") fails Refusal.already_open
  expect engine.commit("ann") fails Refusal.stopped
  expect engine.commit("ben") == 4
}

test "a snapshot from before an erasure shows only the marker" {
  var engine = desk()
  expect engine.erase("ada").stopped == []
  expect engine.get("ann", named("ada/email")) == :erased
  expect engine.copy_value("ann", named("ada/email"), 1, named("desk/mail")) fails Refusal.no_value

  expect engine.erase("ada").stopped == []
  expect engine.commit("ann") is none
}

fn Engine.write_up(edit self, field: Str, template: Str) {
  @compose("ann", named(field), parse_template(template) else panic("not a template"))
}

test "each part that's filled in is linked to its source" {
  var engine = desk()
  engine.write_up("desk/to", `To {ada/email at 1}`)
  engine.write_up("desk/to", `{desk/to}{bob/email}`)
  engine.write_up("desk/empty", "")

  engine.set("ben", named("bob/phone"), "555")  // This takes the id that Ann would have had.
  expect engine.commit("ben") == 3 and engine.commit("ann") == 4
  expect engine.history.versions[4..] == [
    composed("desk/to", ["To ", "old"], [none, link(0)]),
    composed("desk/to", ["To ", "old", "bob's"], [link(4, 0), link(4, 1), link(1)]),
    typed("desk/empty", ""),
  ]
}

test "a composed value may have 1,000,000 bytes and 1,000 parts, blank or not" {
  var engine = desk()
  engine.set("ann", named("desk/half"), "é".repeat(250_000))
  engine.write_up("desk/full", `{desk/half}{desk/half}`)
  expect engine.write_up("desk/over", `{desk/full}!`) fails Refusal.too_large
  expect engine.write_up("desk/over", "a".repeat(1_000_001)) fails Refusal.too_large

  engine.write_up("desk/many", `{ada/email}`.repeat(998) + "!")
  expect engine.commit("ann") == 3 and engine.erase("ada").stopped == []
  engine.begin("ann")
  engine.write_up("desk/many", `{desk/many}!`)
  expect engine.write_up("desk/many", `{desk/many}!`) fails Refusal.too_large
}

test "the leftmost bad reference is refused before the size, and nothing is read or written" {
  var engine = desk()
  long = `{ada/email}`.repeat(1001)
  expect engine.write_up("ada/x", long + `{cy/a}{bob/email at 9}`) fails Refusal.no_value
  expect engine.write_up("ada/x", long + `{bob/email at 9}{cy/a}`) fails Refusal.future
  expect engine.write_up("ada/x", long) fails Refusal.too_large
  expect engine.erase("ada").stopped == [] and engine.commit("ann") is none
}

test "a partly blank value stops its reader only if it loses another part" {
  var engine = desk()
  engine.write_up("desk/both", `{ada/email}{bob/email}.`)
  expect engine.commit("ann") == 3
  _ = engine.erase("ada")

  engine.begin("ann")
  engine.write_up("hall/note", `{desk/both}`)
  expect engine.erase("ada").stopped == []
  expect engine.get("ann", named("hall/note")) == row([none, "bob's", "."])
  expect engine.erase("bob").stopped == ["ann"]
}

test "a rollback brings back the writes that were overwritten, with their sources" {
  var engine = desk()
  engine.copy_value("ann", named("ada/email"), 1, named("desk/mail"))
  engine.write_up("desk/to", `To {desk/mail}`)
  engine.mark_savepoint("ann", "draft")
  engine.set("ann", named("desk/mail"), "slip")
  engine.delete("ann", named("desk/mail"))
  engine.write_up("desk/to", `{desk/to}!`)
  engine.copy_value("ann", named("desk/to"), none, named("bob/email"))
  engine.roll_back_to("ann", "draft")

  engine.write_up("desk/all", `{desk/mail}{bob/email}`)
  expect engine.commit("ann") == 3
  expect engine.history.versions[3..] == [
    copied("desk/mail", "old", 0),
    composed("desk/to", ["To ", "old"], [none, link(3)]),
    composed("desk/all", ["old", "bob's"], [link(3), link(1)]),
  ]
}

test "a write that's taken back causes no conflict, and one from before the savepoint does" {
  var engine = desk()
  has_earlier_write = each(false, true)
  if has_earlier_write { engine.set("ann", named("ada/email"), "ann's") }
  engine.mark_savepoint("ann", "draft")
  engine.set("ann", named("ada/email"), "slip")
  engine.set("ben", named("ada/email"), "ben's")
  engine.roll_back_to("ann", "draft")

  expect engine.commit("ben") == 3
  if has_earlier_write {
    expect engine.commit("ann") fails Refusal.conflict
  } else {
    expect engine.commit("ann") is none
  }
}

test "a savepoint belongs to one transaction, and ends with it" {
  var engine = desk()
  engine.mark_savepoint("ann", "draft")
  expect engine.roll_back_to("ben", "draft") fails Refusal.no_savepoint

  if each(false, true) { engine.abort("ann") } else { _ = engine.commit("ann") }
  expect engine.mark_savepoint("ann", "draft") fails Refusal.not_open
  expect engine.roll_back_to("ann", "draft") fails Refusal.not_open
  engine.begin("ann")
  expect engine.roll_back_to("ann", "draft") fails Refusal.no_savepoint
}
