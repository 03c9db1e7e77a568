// Checks a history's blank markers against its receipts.
//
// They can't just be added up: one version may count on several receipts, or on none if it was
// written with its blanks. So each marker is put down to the first erasure that reached its part.
import ./field { Name }
import ./history { Link, Version, VersionId }
import ./receipt { Receipt }

// A receipt and its place in the log. Its erasure reached the versions before `end`.
pub data LoggedReceipt { receipt: Receipt, end: VersionId }

// `cause` is the position of the erasure that left it.
data Marker { at: Link, cause: Size }

pub fn match_receipts(versions: [Version], erasures: [LoggedReceipt]) -> Bool {
  unreached = erasures.size  // This comes after every real cause.
  var by_person = Map<Name, List<Size>>()
  for position, erasure in erasures {
    by_person.get_or_insert(erasure.receipt.person, []).push(position)
  }

  var markers = List<Marker>()
  var blanked = List.filled(erasures.size, List<VersionId>())
  for id, version in versions {
    for part in 0..version.content.part_count() {
      if version.content.is_kept(part) { continue }

      own: [Size] = by_person.get(version.field.owner) else []
      var cause = own.get(own.partition_point(each => erasures[each].end <= id)) else unreached
      if version.link_of(part) is some(link) and cause_at(markers, link) is some(inherited) {
        cause = min(cause, inherited)
      }

      if cause == unreached { return false }
      if id < erasures[cause].end and blanked[cause].last() != id { blanked[cause].push(id) }
      markers.push(Marker { at: Link { version: id, part }, cause })
    }
  }

  blanked.map(ids => ids.size) == erasures.map(erasure => erasure.receipt.versions)
}

// Takes markers in the history's order. Returns none if that part has no marker.
fn cause_at(markers: [Marker], at: Link) -> Size? {
  position =
    markers.partition_point(each => (each.at.version, each.at.part) < (at.version, at.part))
  if markers.get(position) is some(marker) and marker.at == at { marker.cause } else { none }
}
