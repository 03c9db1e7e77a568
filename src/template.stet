// The text that `compose` fills in, such as `Mon: {ada/name}, Tue: {bob/name at 3}`.
import ./field { Lookup, parse_field, parse_moment }

pub type Piece = text(Text) | reference(Lookup)

const braces = ascii_set("\{}")

// Returns none if a brace is out of place. No text is empty, unless it's the whole template.
pub fn parse_template(template: Str) -> List<Piece>? {
  var pieces = List<Piece>(), text = "", rest = template
  while rest.find_in(braces) is some(at) {
    text += rest[..at]
    rest = rest[at..]
    if rest.starts_with(`{{`) or rest.starts_with(`}}`) {
      text += rest[..1]
      rest = rest[2..]
    } else {
      (inside, after) = (try rest.strip_prefix(`{`)).cut('}')
      if not text.is_empty() { pieces.push(:text(replace(edit text, ""))) }
      pieces.push(:reference(try parse_reference(inside)))
      rest = try after
    }
  }

  text += rest
  if not text.is_empty() or pieces.is_empty() { pieces.push(:text(text)) }
  pieces
}

fn parse_reference(inside: Str) -> Lookup? {
  match inside.split(' ').list() {
    [field] => Lookup { field: try parse_field(field) }
    [field, "at", moment] => Lookup { field: try parse_field(field), at: try parse_moment(moment) }
    else => none
  }
}
