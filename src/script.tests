import ./samples { named }

test "each step of a session" {
  email = named("ada/email")
  expect parse("ann: begin") == :step("ann", :begin)
  expect parse("ann: get ada/email") == :step("ann", :get(Lookup { field: email }))
  expect parse(`  ann:  set ada/email "a: #1" `) == :step("ann", :set(email, "a: #1"))
  expect parse("ann: copy ada/email at 2 to desk/mail")
    == :step("ann", :copy_value(Lookup { field: email, at: 2 }, named("desk/mail")))
  expect parse(`ann: compose desk/mail "To \u007bada/email}"`)
    == :step("ann", :compose(named("desk/mail"), [
      :text("To "),
      :reference(Lookup { field: email }),
    ]))
  expect parse("ann: delete ada/email") == :step("ann", :delete(email))
  expect parse("ann: savepoint step-1") == :step("ann", :savepoint("step-1"))
  expect parse("ann: rollback to to") == :step("ann", :roll_back_to("to"))
  expect parse("ann: commit") == :step("ann", :commit)
  expect parse("ann: abort") == :step("ann", :abort)
}

test "blank lines and comments are skipped" {
  expect parse(each("", " \t", "# ann: begin")) is none
}

test "any text can be a value" (value: Text) {
  expect parse("ann: set a/b {json.encode(value)}") == :step("ann", :set(named("a/b"), value))
}

test "mistakes" {
  expect parse([0xff]) fails :not_utf8
  expect parse(each("begin", "ann:", `"a"`, "ann: commit now", `ann: get a/b "c"`)) fails :unknown
  expect parse(each("ann: rollback", "ann: rollback a")) fails :unknown
  expect parse(each("Ann: begin", ": begin")) fails :bad_name
  expect parse("get email") fails :bad_field
  expect parse("get a/b at {each("-1", "x", "99999999999999999999")}") fails :bad_moment
  expect parse("ann: set a/b {each("", "c", `"c`, `"c" d`, `c "d"`)}") fails :bad_value
  expect parse("ann: compose a/b {each("", "c", `"c`, `"c" d`, `c "d"`)}") fails :bad_value
  expect parse(`ann: compose a/b "{c}"`) fails :bad_template
}

test "a savepoint needs a session and one good name" {
  (step, name) =
    (each("savepoint", "rollback to"), each("", "Before", "a/b", "a b", `"a"`, `a "b"`))
  expect parse("ann: {step} {name}") fails :bad_name
  expect parse("{step} a") fails :unknown
}

test "an erase line needs its newline" {
  expect parse("erase ada{each("\n", "\r\n")}") == :erase("ada")
  expect parse(each("erase", "erase ", "erase ada", " erase ada ", "erase ada\r")) fails :no_newline
  expect parse("erase: begin") == :step("erase", :begin)
}

table Word   | text: Str {
  session    | "ann:"
  get        | "get"
  set        | "set"
  copy_value | "copy"
  compose    | "compose"
  savepoint  | "savepoint"
  rollback   | "rollback"
  at         | "at"
  to         | "to"
  field      | "a/b"
  number     | "1"
  value      | `"é"`
  template   | `"é{a/b}"`
  quote      | `"`
}

test "no mix of words crashes the parser" (words: List<Word>) {
  _ = parse(words.map(word => word.text).join(" ")) catch _ {}
}
