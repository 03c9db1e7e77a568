import ./samples { named }

fn reference(field: Str, at: Size? = none) -> Piece {
  :reference(Lookup { field: named(field), at })
}

test "a template has a piece for each reference, and for each stretch of text" {
  expect parse_template(`Mon: {ada/name}{bob/name at 3}é`)
    == [:text("Mon: "), reference("ada/name"), reference("bob/name", 3), :text("é")]
  expect parse_template("") == [:text("")]
}

test "doubled braces are read from the left" {
  expect parse_template(`{{{cy/name}}} {{ada/name}}`)
    == [:text(`{`), reference("cy/name"), :text(`} {ada/name}`)]
}

test "any other brace is a mistake" {
  expect parse_template(each(`{`, `}`, `{}`, `{a/b`, `{a/b}}`, `{{a/b}`, `{a/{b}}`, `}a/b}`))
    is none
}

test "a reference has to be spelled and spaced just so" {
  inside = each(
    " a/b",
    "a/b ",
    "a/b  at 1",
    "a/b at  1",
    "a/b\tat 1",
    "a/b at",
    "a/b at ",
    "a/b at 1 ",
    "A/b",
    "a",
    "a/b at -1",
    "a/b at +1",
    "a/b at 99999999999999999999",
  )
  expect parse_template("\{{inside}}") is none
}

test "any text reads back once its braces are doubled" (before: Text, after: Text) {
  texts = ["{before}\{", "}{after}"]
  doubled = texts.map(text => text.replace(`{`, `{{`).replace(`}`, `}}`))
  expect parse_template(doubled.join(`{a/b}`))
    == [:text(texts[0]), reference("a/b"), :text(texts[1])]
}
