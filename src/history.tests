import ./samples { composed, copied, deleted, link, named, row, typed }

test "each moment reads as it was committed" {
  var history = History.new()
  history.append([typed("ada/email", "old"), typed("bob/email", "bob's")])
  history.append([typed("ada/email", "draft"), typed("ada/email", "new")])
  history.append([deleted("ada/email")])

  expect history.now() == 3
  expect history.read(named("ada/email"), 0) is none
  expect history.read(named("ada/email"), 1) == :value("old")
  expect history.read(named("ada/email"), 2) == :value("new")
  expect history.read(named("ada/email"), 3) == :deleted
  expect history.read(named("bob/email"), 3) == :value("bob's")
  expect history.read(named("bob/phone"), 3) is none
  expect history.ids_of(named("ada/email")).map(id => history.moment_of(id)) == [1, 2, 2, 3]
}

test "a copy has to follow its source, and match it" {
  var history = History.new()
  history.append([typed("ada/email", "a"), copied("desk/mail", "a", 0)])

  expect history.append([copied("desk/mail", "b", 0)]) fails SourceMismatch {}
  expect history.append([copied("desk/mail", "a", 2)]) fails SourceMismatch {}
}

test "a commit with a false copy adds nothing" {
  var history = History.new()
  expect history.append([
    typed("ada/email", "a"),
    copied("desk/mail", "b", 0),
  ]) fails SourceMismatch {}
  history.append([typed("bob/email", "b")])

  expect history.versions == [typed("bob/email", "b")]
  expect history.read(named("ada/email"), 1) is none
}

// Ada's address goes to Bob's form, and from there to the desk's.
fn chain_of_copies() -> History {
  var history = History.new()
  history.append([typed("ada/email", "a"), typed("adam/email", "a")])
  history.append([copied("bob/referee", "a", 0), typed("ada/email", "b")])
  history.append([copied("desk/mail", "a", 2), deleted("ada/email")])
  history.append([typed("desk/mail", "c")])
  history
}

test "an erasure follows copies of copies, and leaves the rest" {
  var history = chain_of_copies()
  expect history.erase("ada") == [0, 2, 3, 4]

  expect history.read(named("ada/email"), each(1, 2)) == :erased
  expect history.read(named("ada/email"), 3) == :deleted
  expect history.read(named("desk/mail"), 3) == :erased
  expect history.read(named("desk/mail"), 4) == :value("c")
  expect history.read(named("adam/email"), 4) == :value("a")
  expect history.erase("ada") == []
}

test "erasing a copy leaves its original" {
  var history = chain_of_copies()
  expect history.erase("bob") == [2, 4]
  expect history.read(named("ada/email"), 1) == :value("a")
  expect history.erase("ada") == [0, 3]
}

test "an erased value can't come back as a copy" {
  var history = chain_of_copies()
  _ = history.erase("ada")
  expect history.append([copied("desk/mail", "a", 0)]) fails SourceMismatch {}
}

// The rota is copied to the hall's board, and from there into a note of Cy's.
fn rota() -> History {
  var history = History.new()
  history.append([
    typed("ada/name", "Ada"),
    typed("bob/name", "Bob"),
    composed("desk/rota", ["Ada", ", ", "Bob"], [link(0), none, link(1)]),
    Version { field: named("hall/board"), content: row(["Ada", ", ", "Bob"]), source: 2 },
    composed("cy/note", ["See ", "Ada", ", ", "Bob"], [none, link(3, 0), link(3, 1), link(3, 2)]),
  ])

  history
}

test "an erasure blanks one person's parts, through copies and compositions" {
  var history = rota()
  expect history.erase("ada") == [0, 2, 3, 4]
  expect history.read(named("cy/note"), 1) == row(["See ", none, ", ", "Bob"])
  expect history.erase("ada") == []

  expect history.erase("desk") == [2, 3, 4]
  expect history.read(named("cy/note"), 1) == row(["See ", none, none, none])
  expect history.read(named("bob/name"), 1) == :value("Bob")
}

test "a part has to follow its source, and match it" {
  var history = rota()
  _ = history.erase("ada")
  false_link = each(link(0), link(1), link(2, 0), link(2, 3), link(5))
  expect history.append([composed("desk/note", ["Ada"], [false_link])]) fails SourceMismatch {}
  history.append([composed("desk/note", [none, "Bob"], [link(2, 0), link(2, 2)])])
}
