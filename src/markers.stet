// Checks a history's blank markers against its receipts.
//
// They can't just be added up: one version may count on several receipts, or on none if it was
// written with its blanks. So each marker is put down to the first erasure that reached its part.
import ./field { Name }
import ./history { Version, VersionId }

// `end` is how many versions there were at the time, and `versions` is the receipt's count.
pub data PastErasure { person: Name, end: Size, versions: Size }

pub fn match_receipts(versions: [Version], erasures: [PastErasure]) -> Bool {
  // An erasure is known by its position. This one comes after them all.
  unreached = erasures.size
  var by_person = Map<Name, List<Size>>()
  for position, erasure in erasures { by_person.get_or_insert(erasure.person, []).push(position) }

  var causes = List<Size>()  // The erasure that blanked each part of each version.
  var starts = List<Size>()  // Where each version's parts begin among those.
  var blanked = List.filled(erasures.size, List<VersionId>())
  for id, version in versions {
    starts.push(causes.size)
    for part in 0..version.content.part_count() {
      if version.content.is_kept(part) {
        causes.push(unreached)
        continue
      }

      own: [Size] = by_person.get(version.field.owner) else []
      var cause = own.get(own.partition_point(each => erasures[each].end <= id)) else unreached
      if version.link_of(part) is some(link) {
        if link.part >= versions[link.version].content.part_count() { return false }
        cause = min(cause, causes[starts[link.version] + link.part])
      }

      if cause == unreached { return false }
      if id < erasures[cause].end and blanked[cause].last() != id { blanked[cause].push(id) }
      causes.push(cause)
    }
  }

  blanked.map(ids => ids.size) == erasures.map(erasure => erasure.versions)
}
