// Every version of every field, in the order of their commits.
//
// Moments count commits: the store is empty at moment 0, and its first commit makes moment 1.
import ./field { Field }

// A version's position in the history, which never changes.
pub type VersionId = Size

pub type Content = value(Text) | deleted

// `source` is the version that this one was copied from.
pub data Version { field: Field, content: Content, source: VersionId? = none }

pub type History {
  pub readonly versions: List<Version> = [],
  commit_ends: List<Size> = [],  // How many versions there were after each commit.
  ids_by_field: Map<Field, List<VersionId>> = Map(),  // Each list is oldest first.
}
  claim every id in 0..@versions.size { agrees_with_source(@versions[..id], @versions[id]) }

// A version that claims to be a copy, and isn't one.
pub type FalseCopy {}

// A copy comes after its source, and holds no value but its source's.
fn agrees_with_source(earlier: [Version], version: Version) -> Bool {
  source = version.source else return true
  source < earlier.size
    and (version.content is not :value(_) or version.content == earlier[source].content)
}

pub fn History.new() -> History { History {} }

pub fn History.now(self) -> Size { @commit_ends.size }

// Adds a commit as the next moment. After a failure it's only partly added, so drop the history.
pub fn History.append(edit self, take commit: List<Version>) {
  for version in take commit {
    if not agrees_with_source(@versions, version) { fail FalseCopy {} }
    @ids_by_field.get_or_insert(version.field, []).push(@versions.size)
    @versions.push(version)
  }

  @commit_ends.push(@versions.size)
}

// Returns the moment at which a version was committed.
pub fn History.moment_of(self, id: VersionId) -> Size {
  @commit_ends.partition_point(end => end <= id) + 1
}

// Returns all of a field's versions, oldest first.
pub fn History.ids_of(self, field: Field) -> [VersionId] { @ids_by_field.get(field) else [] }

// Returns the version that a field had at a moment, or none if it hadn't been written yet.
pub fn History.find(self, field: Field, moment: Size) -> VersionId? {
  require moment <= @now()

  end = @size_at(moment)
  ids = @ids_of(field)
  ids[..ids.partition_point(id => id < end)].last()
}

pub fn History.read(self, field: Field, moment: Size) -> Content? {
  require moment <= @now()

  @versions[try @find(field, moment)].content
}

fn History.size_at(self, moment: Size) -> Size {
  require moment <= @now()

  if moment == 0 { 0 } else { @commit_ends[moment - 1] }
}
