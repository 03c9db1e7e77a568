// What the commands that read print.
import json
import ./field { Field }
import ./history { Content, History }
import ./script { Lookup }
import ./transaction { Refusal }

// A value is always quoted, so that none can pass for a marker.
fn content_text(content: Content?) -> Text {
  match content {
    some(:value(value)) => json.encode(value)
    some(:deleted) => "[deleted]"
    some(:erased) => "[erased]"
    none => "[unset]"
  }
}

pub fn field_line(field: Field, content: Content?) -> Text { "{field} = {content_text(content)}" }

pub fn get(history: History, lookup: Lookup) -> Text {
  field_line(lookup.field, history.read(lookup.field, moment_to_read(history, lookup.at)))
}

fn moment_to_read(history: History, at: Size?) -> Size {
  moment = at else history.now()
  if moment > history.now() { fail Refusal.future }
  moment
}
