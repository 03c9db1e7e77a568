// What a version holds. A value is a row of parts, each of which an erasure keeps or blanks whole.
import json

// `erased` is the blank marker that an erasure leaves in a part's place.
pub type Part = kept(Text) | erased

pub fn Part.byte_count(self) -> Size {
  if self is :kept(text) { text.size } else { 0 }
}

// `value` and `erased` are rows of one part, as `set` writes. `parts` can hold such a row too, but
// the saved format needs both: it had the short one first, and earlier releases read no other. The
// methods below treat them alike. A deletion has no parts.
pub type Content = value(Text) | deleted | erased | parts(List<Part>)

pub spec fn Content.row(self) -> [Part] {
  match self {
    :value(text) => [:kept(text)]
    :deleted => []
    :erased => [:erased]
    :parts(parts) => parts
  }
}

pub fn Content.part_count(self) -> Size {
  claim result == @row().size

  match self {
    :value(_) | :erased => 1
    :deleted => 0
    :parts(parts) => parts.size
  }
}

// Returns a part's text, or none if it's blank or there's no such part.
pub fn Content.text_of(self, part: Int) -> Str? {
  claim if @row().get(part) is some(:kept(text)) { result == text } else { result is none }

  match self {
    :value(text) if part == 0 => text
    :parts(parts) if parts.get(part) is some(:kept(text)) => text
    else => none
  }
}

pub fn Content.part_at(self, part: Int) -> Part {
  if @text_of(part) is some(text) { :kept(text) } else { :erased }
}

pub fn Content.is_kept(self, part: Int) -> Bool { @text_of(part) is not none }

// Whether any part is left.
pub fn Content.has_value(self) -> Bool {
  any part in 0..@part_count() { @is_kept(part) }
}

pub fn Content.blank(edit self, part: Size) {
  require @is_kept(part)

  claim @part_count() == (old self).part_count() and not @is_kept(part)
  claim every other: Int {
    other == part or @text_of(other) == (old self).text_of(other)
  }

  if edit self is :parts(parts) { parts[part] = :erased } else { self = :erased }
}

// Text is always quoted, so that none can pass for a marker.
pub fn Content.printed(self) -> Text {
  match self {
    :value(text) => json.encode(text)
    :deleted => "[deleted]"
    :erased => "[erased]"
    :parts(parts) => parts.chunks_by(part => part is :erased).map(run => printed_run(run)).join(" ")
  }
}

// Takes neighbors that are all kept, or all blank.
fn printed_run(parts: [Part]) -> Text {
  var joined = ""
  for part in parts {
    :kept(text) = part else return "[erased]"
    joined += text
  }

  json.encode(joined)
}
