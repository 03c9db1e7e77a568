// What the commands that read print.
import ./content { Content }
import ./field { Field, Lookup, Name }
import ./history { History, VersionId }
import ./transaction { Refusal }

pub fn field_line(field: Field, content: Content?) -> Text {
  "{field} = {content?.printed() else "[unset]"}"
}

pub fn get(history: History, lookup: Lookup) -> Text {
  field_line(lookup.field, history.read(lookup.field, moment_to_read(history, lookup.at)))
}

// Lists a snapshot, or one owner's part of it, without the fields that are deleted.
pub fn show(history: History, owner: Name?, at: Size?) -> List<Text> {
  moment = moment_to_read(history, at)
  var lines: List<Text> = ["moment {moment}"]
  for field in history.fields() {
    if owner is some(name) and field.owner != name { continue }
    if history.read(field, moment) is some(content) and content is not :deleted {
      lines.push("  {field_line(field, content)}")
    }
  }

  lines
}

// Lists all of a field's versions, oldest first.
pub fn versions(history: History, field: Field) -> List<Text> {
  ids = history.ids_of(field)
  if ids.is_empty() { return [field_line(field, none)] }
  ids.map(id => version_line(history, id))
}

// Follows a value back through each copy, to where it was first typed.
pub fn origins(history: History, lookup: Lookup) -> List<Text> {
  moment = moment_to_read(history, lookup.at)
  var id = history.find(lookup.field, moment) else return [field_line(lookup.field, none)]
  var lines: List<Text> = [version_line(history, id)]
  while history.versions[id].source is some(source) {
    id = source
    lines.push("  copied from {version_name(history, id)}")
  }

  lines
}

fn version_name(history: History, id: VersionId) -> Text {
  "{history.versions[id].field} at {history.moment_of(id)}"
}

fn version_line(history: History, id: VersionId) -> Text {
  "{version_name(history, id)} = {history.versions[id].content.printed()}"
}

fn moment_to_read(history: History, at: Size?) -> Size {
  moment = at else history.now()
  if moment > history.now() { fail Refusal.future }
  moment
}
