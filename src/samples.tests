// Shorthand for the tests' fields and versions.
import ./field { Field, parse_field }
import ./history { Version, VersionId }

pub fn named(text: Str) -> Field { parse_field(text) else panic("not a field") }

pub fn typed(field: Str, value: Str) -> Version {
  Version { field: named(field), content: :value(Text(value)) }
}

pub fn copied(field: Str, value: Str, source: VersionId) -> Version {
  Version { ..typed(field, value), source }
}

pub fn deleted(field: Str) -> Version { Version { field: named(field), content: :deleted } }
