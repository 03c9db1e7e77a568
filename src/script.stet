// The lines of a script. README.md lists them.
import json
import ./field { Field, Lookup, Name, parse_field, parse_moment, parse_name }
import ./template { Piece, parse_template }

// What a session can do.
pub type Step =
  | begin
  | get(Lookup)
  | set(Field, Text)
  | copy_value(from: Lookup, to: Field)
  | compose(Field, List<Piece>)
  | delete(Field)
  | savepoint(Name)
  | roll_back_to(Name)
  | commit
  | abort

pub type Command =
  | step(session: Name, Step)
  | get(Lookup)
  | show(owner: Name?, at: Size?)
  | history(Field)
  | trace(Lookup)
  | erase(person: Name)
  | receipts

// No message repeats the line, since it may hold a value, and messages end up in logs.
pub table Mistake | message: Str {
  not_utf8        | "the line isn't UTF-8"
  unknown         | "expected a command, such as `ann: begin` or `get ada/email`"
  bad_name        | "a name may hold only a to z, 0 to 9, '-', '_' and '.'"
  bad_field       | "expected a field in lower case, such as ada/application.email"
  bad_moment      | "expected a moment, such as 3"
  bad_value       | "expected one value in double quotes, written as in JSON"
  bad_template    | "a brace in a template has to be doubled, or be part of \{FIELD} or \{FIELD at N}"
  no_newline      | "expected a newline after `erase PERSON`, which may be cut short"
}

// Takes a line with its newline. Returns none for a blank line or a comment.
pub fn parse(bytes: [u8]) -> Command? {
  // Half of a name may be someone else's, and an erasure can't be undone.
  claim if succeeds and result is some(:erase(_)) { bytes.last() == '\n' }

  line = (bytes.utf8() else fail Mistake.not_utf8).trim()
  if line.is_empty() or line.starts_with("#") { return none }

  value_start = line.find('"') else line.size
  words = line[..value_start].words().list()
  quoted = line[value_start..]
  if words.first()?.strip_suffix(":") is some(session) {
    return :step(name_in(session), parse_step(words[1..], quoted))
  }

  if words is ["erase", ..] and not bytes.ends_with("\n") { fail Mistake.no_newline }
  if not quoted.is_empty() { fail Mistake.unknown }
  match words {
    ["get", ..] => :get(lookup_in(words[1..]))
    ["show"] => :show(none, none)
    ["show", owner] => :show(name_in(owner), none)
    ["show", "at", moment] => :show(none, moment_in(moment))
    ["show", owner, "at", moment] => :show(name_in(owner), moment_in(moment))
    ["history", field] => :history(field_in(field))
    ["trace", ..] => :trace(lookup_in(words[1..]))
    ["erase", person] => :erase(name_in(person))
    ["receipts"] => :receipts
    else => fail Mistake.unknown
  }
}

fn parse_step(words: [Str], quoted: Str) -> Step {
  if words is ["set", field, ..] {
    if words.size > 2 { fail Mistake.bad_value }
    return :set(field_in(field), text_in(quoted))
  }

  if words is ["compose", field, ..] {
    if words.size > 2 { fail Mistake.bad_value }
    return :compose(field_in(field), parse_template(text_in(quoted)) else fail Mistake.bad_template)
  }

  if words is ["savepoint", ..] { return :savepoint(savepoint_in(words[1..], quoted)) }
  if words is ["rollback", "to", ..] { return :roll_back_to(savepoint_in(words[2..], quoted)) }

  if not quoted.is_empty() { fail Mistake.unknown }
  match words {
    ["begin"] => :begin
    ["get", ..] => :get(lookup_in(words[1..]))
    ["copy", _, "to", to] | ["copy", _, "at", _, "to", to] => {
      :copy_value(lookup_in(words[1..words.size - 2]), field_in(to))
    }
    ["delete", field] => :delete(field_in(field))
    ["commit"] => :commit
    ["abort"] => :abort
    else => fail Mistake.unknown
  }
}

fn lookup_in(words: [Str]) -> Lookup {
  match words {
    [field] => Lookup { field: field_in(field) }
    [field, "at", moment] => Lookup { field: field_in(field), at: moment_in(moment) }
    else => fail Mistake.unknown
  }
}

fn savepoint_in(words: [Str], quoted: Str) -> Name {
  if words is [name] and quoted.is_empty() { name_in(name) } else { fail Mistake.bad_name }
}

fn text_in(quoted: Str) -> Text { json.try_decode<Text>(quoted) else fail Mistake.bad_value }

fn name_in(word: Str) -> Name { parse_name(word) else fail Mistake.bad_name }

fn field_in(word: Str) -> Field { parse_field(word) else fail Mistake.bad_field }

fn moment_in(word: Str) -> Size { parse_moment(word) else fail Mistake.bad_moment }
