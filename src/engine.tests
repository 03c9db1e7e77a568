import ./samples { copied, named, typed }

// Ada's address is "old" at moment 1 and "new" at moment 2. Ann and Ben have each begun.
fn desk() -> Engine {
  var history = History.new()
  history.append([typed("ada/email", "old"), typed("bob/email", "bob's")])
  history.append([typed("ada/email", "new")])

  var engine = Engine.new(history)
  engine.begin("ann")
  engine.begin("ben")
  engine
}

test "a transaction sees its snapshot and its own writes" {
  var engine = desk()
  engine.set("ann", named("ada/email"), "newest")
  engine.delete("ann", named("bob/email"))
  expect engine.get("ann", named("ada/email")) == :value("newest")
  expect engine.get("ann", named("ada/email"), at: 2) == :value("new")
  expect engine.get("ann", named("bob/email")) == :deleted
  expect engine.commit("ann") == 3

  expect engine.get("ben", named("ada/email")) == :value("new")
  expect engine.get("ben", named("ada/email"), at: 3) fails Refusal.future
  expect engine.commit("ben") is none
}

test "the first of two writers wins" {
  var engine = desk()
  engine.set("ann", named("ada/email"), "ann's")
  engine.delete("ben", named("ada/email"))
  expect engine.commit("ben") == 3
  expect engine.commit("ann") fails Refusal.conflict
  expect engine.history.now() == 3 and engine.unfinished_sessions() == []
}

test "a copy remembers its source, even one that the transaction overwrites" {
  var engine = desk()
  engine.copy_value("ann", named("ada/email"), 1, named("desk/draft"))
  engine.copy_value("ann", named("desk/draft"), none, named("desk/mail"))
  engine.set("ann", named("desk/draft"), "blank")

  engine.set("ben", named("bob/phone"), "555")  // This takes the id that Ann would have had.
  expect engine.commit("ben") == 3
  expect engine.commit("ann") == 4
  expect engine.history.versions[4..]
    == [copied("desk/draft", "old", 0), copied("desk/mail", "old", 4), typed("desk/draft", "blank")]
}

test "only a value can be copied" {
  var engine = desk()
  engine.delete("ann", named("bob/email"))
  from = named(each("bob/email", "bob/phone"))
  expect engine.copy_value("ann", from, none, named("desk/mail")) fails Refusal.no_value
}

test "a session has one transaction at a time, and an abort drops it" {
  var engine = desk()
  expect engine.begin("ann") fails Refusal.already_open
  engine.set("ann", named("ada/email"), "dropped")
  engine.abort("ann")
  expect engine.commit("ann") fails Refusal.not_open
  expect engine.history.now() == 2
}

type Contact = reads | reads_the_past | reads_a_copy | copies | writes | copies_in

test "an erasure stops a transaction that has touched the person, and no other" {
  var engine = desk()
  engine.copy_value("ann", named("ada/email"), none, named("desk/mail"))
  expect engine.commit("ann") == 3

  engine.begin("ann")
  match each(Contact.all) {
    :reads => _ = engine.get("ann", named("ada/email"))
    :reads_the_past => _ = engine.get("ann", named("ada/email"), at: 1)
    :reads_a_copy => _ = engine.get("ann", named("desk/mail"))
    :copies => engine.copy_value("ann", named("desk/mail"), none, named("desk/spare"))
    :writes => engine.set("ann", named("ada/phone"), "555")
    :copies_in => engine.copy_value("ann", named("bob/email"), none, named("ada/referee"))
  }

  engine.copy_value("ben", named("bob/email"), none, named("desk/spare"))
  expect engine.erase("ada") == Erasure { blanked: [0, 2, 3], stopped: ["ann"] }

  expect engine.get("ann", named("bob/email")) fails Refusal.stopped
  expect engine.begin("ann") fails Refusal.already_open
  expect engine.commit("ann") fails Refusal.stopped
  expect engine.commit("ben") == 4
}

test "a snapshot from before an erasure shows only the marker" {
  var engine = desk()
  expect engine.erase("ada").stopped == []
  expect engine.get("ann", named("ada/email")) == :erased
  expect engine.copy_value("ann", named("ada/email"), 1, named("desk/mail")) fails Refusal.no_value

  expect engine.erase("ada").stopped == []
  expect engine.commit("ann") is none
}
