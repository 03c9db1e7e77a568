// What the commands that read print.
import ./content { Content }
import ./field { Field, Lookup, Name }
import ./history { History, Version, VersionId }
import ./refusal { Refusal }

pub fn field_line(field: Field, content: Content?) -> Text {
  "{field} = {content?.printed() else "[unset]"}"
}

pub fn get(history: History, lookup: Lookup) -> Text {
  field_line(lookup.field, history.read(lookup.field, moment_to_read(history, lookup.at)))
}

// Lists a snapshot, or one owner's part of it, without the fields that are deleted.
pub fn show(history: History, owner: Name?, at: Size?) -> List<Text> {
  moment = moment_to_read(history, at)
  var lines: List<Text> = ["moment {moment}"]
  fields = if owner is some(name) { history.fields_of(name) } else { history.fields() }
  for field in fields {
    if history.read(field, moment) is some(content) and content is not :deleted {
      lines.push("  {field_line(field, content)}")
    }
  }

  lines
}

// Lists all of a field's versions, oldest first.
pub fn versions(history: History, field: Field) -> List<Text> {
  ids = history.ids_of(field)
  if ids.is_empty() { return [field_line(field, none)] }
  ids.map(id => version_line(history, id))
}

// A line of a trace.
data Origin { id: VersionId, is_reference: Bool, depth: Size }

// Follows a value back through each copy and reference, to where it was first typed. The lines
// aren't collected, since a trace can be far larger than the history.
pub fn origins(history: History, lookup: Lookup, print: fn(Str)) {
  moment = moment_to_read(history, lookup.at)
  id = history.find(lookup.field, moment) else return print(field_line(lookup.field, none))
  print(version_line(history, id))

  var waiting = origins_of(history.versions[id], depth: 1).reversed()
  while waiting.pop() is some(origin) {
    verb = if origin.is_reference { "built" } else { "copied" }
    print("{"  ".repeat(origin.depth)}{verb} from {version_name(history, origin.id)}")

    depth = if origin.is_reference { origin.depth + 1 } else { origin.depth }
    waiting.append(origins_of(history.versions[origin.id], depth).reversed())
  }
}

fn origins_of(version: Version, depth: Size) -> List<Origin> {
  if version.source is some(id) { return [Origin { id, is_reference: false, depth }] }
  version.references().map(id => Origin { id, is_reference: true, depth })
}

fn version_name(history: History, id: VersionId) -> Text {
  "{history.versions[id].field} at {history.moment_of(id)}"
}

fn version_line(history: History, id: VersionId) -> Text {
  "{version_name(history, id)} = {history.versions[id].content.printed()}"
}

fn moment_to_read(history: History, at: Size?) -> Size {
  moment = at else history.now()
  if moment > history.now() { fail Refusal.future }
  moment
}
