import ./samples { row }

test "neighboring parts are printed as one string or one marker" {
  expect row(["Mon: ", none, none, ", Tue: ", "\"Bob\""]).printed()
    == `"Mon: " [erased] ", Tue: \"Bob\""`
  expect row([none, none]).printed() == "[erased]"
  expect row(["[erased]"]).printed() == `"[erased]"`
}

test "an empty part is kept like any other" {
  var content = row([none, "", none])
  expect content.has_value() and content.printed() == `[erased] "" [erased]`

  content.blank(1)
  expect not content.has_value() and content.part_count() == 3
}
