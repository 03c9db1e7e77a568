import ./samples { copied, deleted, named, typed }

test "each moment reads as it was committed" {
  var history = History.new()
  history.append([typed("ada/email", "old"), typed("bob/email", "bob's")])
  history.append([typed("ada/email", "draft"), typed("ada/email", "new")])
  history.append([deleted("ada/email")])

  expect history.now() == 3
  expect history.read(named("ada/email"), 0) is none
  expect history.read(named("ada/email"), 1) == :value("old")
  expect history.read(named("ada/email"), 2) == :value("new")
  expect history.read(named("ada/email"), 3) == :deleted
  expect history.read(named("bob/email"), 3) == :value("bob's")
  expect history.read(named("bob/phone"), 3) is none
  expect history.ids_of(named("ada/email")).map(id => history.moment_of(id)) == [1, 2, 2, 3]
}

test "a copy has to follow its source, and match it" {
  var history = History.new()
  history.append([typed("ada/email", "a"), copied("desk/mail", "a", 0)])

  expect history.append([copied("desk/mail", "b", 0)]) fails FalseCopy {}
  expect history.append([copied("desk/mail", "a", 2)]) fails FalseCopy {}
}
