// The names of people and of their fields.

const name_chars = ascii_set("abcdefghijklmnopqrstuvwxyz0123456789-_.")

// A name has one spelling only, so that erasing `ada` can't miss what was filed under `Ada`.
pub type Name = Text where is_name(it), "may hold only a to z, 0 to 9, '-', '_' and '.'"

fn is_name(text: Str) -> Bool {
  not text.is_empty() and text.bytes.all(c => name_chars.has(c))
}

pub fn parse_name(text: Str) -> Name? { Name.of(Text(text)) }

// A field is written as `owner/name`, as in `ada/application.email`.
pub data Field { owner: Name, name: Name }

pub Field is Shown, FromText {
  fn text(self) -> Text { "{@owner}/{@name}" }
  fn read(text: Str) -> Field? { parse_field(text) }
}

pub fn parse_field(text: Str) -> Field? {
  (owner, name) = text.cut('/')
  Field { owner: try parse_name(owner), name: try parse_name(try name) }
}

// A field, and optionally a past moment at which to read it.
pub data Lookup { field: Field, at: Size? = none }

pub fn parse_moment(text: Str) -> Size? { Size.of(try text.parse_digits(10)) }

expect parse_field("ada/form.email") == Field { owner: "ada", name: "form.email" }

test "a field needs one owner and one name, in lower case" {
  expect parse_field(each("", "ada", "ada/", "/email", "ada/a/b", "Ada/email", "adä/email")) is none
}
