// There's one write between each mark and the next.
fn marked(names: [Name]) -> Savepoints {
  var savepoints = Savepoints.new()
  for write_count, name in names { savepoints.mark(name, write_count) }
  savepoints
}

test "returning to a mark keeps it and the earlier ones, and drops the later ones" {
  var savepoints = marked(["a", "b", "c"])
  expect savepoints.return_to("b") == 1
  expect savepoints.return_to("c") is none
  expect savepoints.return_to("b") == 1
  expect savepoints.return_to("a") == 0
}

test "marks with no write between them still have an order" {
  var savepoints = marked(["a"])
  savepoints.mark("b", 0)
  expect savepoints.return_to("b") == 0
  expect savepoints.return_to("a") == 0
  expect savepoints.return_to("b") is none
}

test "marking a name again drops its earlier mark for good, and no other" {
  var savepoints = marked(["a", "b", "a"])
  expect savepoints.return_to("a") == 2
  expect savepoints.return_to("b") == 1
  expect savepoints.return_to("a") is none
}
