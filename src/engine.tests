import ./samples { copied, named, typed }

// Ada's address is "old" at moment 1 and "new" at moment 2. Ann and Ben have each begun.
fn desk() -> Engine {
  var history = History.new()
  history.append([typed("ada/email", "old"), typed("bob/email", "bob's")])
  history.append([typed("ada/email", "new")])

  var engine = Engine.new(history)
  engine.begin("ann")
  engine.begin("ben")
  engine
}

test "a transaction sees its snapshot and its own writes" {
  var engine = desk()
  engine.set("ann", named("ada/email"), "newest")
  engine.delete("ann", named("bob/email"))
  expect engine.get("ann", named("ada/email")) == :value("newest")
  expect engine.get("ann", named("ada/email"), at: 2) == :value("new")
  expect engine.get("ann", named("bob/email")) == :deleted
  expect engine.commit("ann") == 3

  expect engine.get("ben", named("ada/email")) == :value("new")
  expect engine.get("ben", named("ada/email"), at: 3) fails Refusal.future
  expect engine.commit("ben") is none
}

test "the first of two writers wins" {
  var engine = desk()
  engine.set("ann", named("ada/email"), "ann's")
  engine.delete("ben", named("ada/email"))
  expect engine.commit("ben") == 3
  expect engine.commit("ann") fails Refusal.conflict
  expect engine.history.now() == 3 and engine.unfinished_sessions() == []
}

test "a copy remembers its source, even one that the transaction overwrites" {
  var engine = desk()
  engine.copy_value("ann", named("ada/email"), 1, named("desk/draft"))
  engine.copy_value("ann", named("desk/draft"), none, named("desk/mail"))
  engine.set("ann", named("desk/draft"), "blank")

  engine.set("ben", named("bob/phone"), "555")  // This takes the id that Ann would have had.
  expect engine.commit("ben") == 3
  expect engine.commit("ann") == 4
  expect engine.history.versions[4..]
    == [copied("desk/draft", "old", 0), copied("desk/mail", "old", 4), typed("desk/draft", "blank")]
}

test "only a value can be copied" {
  var engine = desk()
  engine.delete("ann", named("bob/email"))
  from = named(each("bob/email", "bob/phone"))
  expect engine.copy_value("ann", from, none, named("desk/mail")) fails Refusal.no_value
}

test "a session has one transaction at a time, and an abort drops it" {
  var engine = desk()
  expect engine.begin("ann") fails Refusal.already_open
  engine.set("ann", named("ada/email"), "dropped")
  engine.abort("ann")
  expect engine.commit("ann") fails Refusal.not_open
  expect engine.history.now() == 2
}
