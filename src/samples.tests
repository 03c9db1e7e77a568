// Shorthand for the tests' fields and versions.
import ./content { Content, Part }
import ./field { Field, parse_field }
import ./history { Link, Version, VersionId }

pub fn named(text: Str) -> Field { parse_field(text) else panic("not a field") }

pub fn typed(field: Str, value: Str) -> Version {
  Version { field: named(field), content: :value(Text(value)) }
}

pub fn copied(field: Str, value: Str, source: VersionId) -> Version {
  Version { ..typed(field, value), source }
}

pub fn deleted(field: Str) -> Version { Version { field: named(field), content: :deleted } }

// A none is a blank part.
pub fn row(texts: [Text?]) -> Content {
  :parts(texts.map(part => if part is some(text) { Part.kept(text) } else { Part.erased }))
}

pub fn link(version: VersionId, part: Size = 0) -> Link { Link { version, part } }

pub fn composed(field: Str, texts: [Text?], links: [Link?]) -> Version {
  Version { field: named(field), content: row(texts), links }
}
