// Every version of every field, in the order of their commits.
//
// Moments count commits: the store is empty at moment 0, and its first commit makes moment 1.
import json { Json }
import ./content { Content }
import ./field { Field, Name }

// A version's position in the history, which never changes.
pub type VersionId = Size

// One part of one version.
pub data Link { version: VersionId, part: Size }

// A part's origin has two shapes, and `link_of` reads both. The log has saved a copy's `source`
// since before there were `links`, and a trace tells "copied from" and "built from" apart by them.
pub data Version {
  field: Field,
  content: Content,
  source: VersionId? = none,  // If it's a copy, the version that it was copied from.
  links: List<Link?> = [],  // If it was composed, where each part came from. Typed ones have none.
}

pub Version is Json { omits_defaults = true }

// Returns where a part was taken from, or none if it was typed here.
pub fn Version.link_of(self, part: Size) -> Link? {
  if @source is some(version) { Link { version, part } } else { try @links.get(part) }
}

// Returns the versions that its template named, in order. Each of them brought one first part.
pub fn Version.references(self) -> List<VersionId> {
  @links.filter_map(link => if link?.part == 0 { link?.version } else { none })
}

pub type History {
  pub readonly versions: List<Version> = [],
  commit_ends: List<Size> = [],  // How many versions there were after each commit.
  ids_by_field: Map<Field, List<VersionId>> = Map(),  // Each list is oldest first.
  first_ids_by_owner: Map<Name, List<VersionId>> = Map(),  // The first version of each field.
}
  claim every id in 0..@versions.size { follows_sources(@versions, id) }
  claim every field, ids in @ids_by_field {
    every id in ids { id < @versions.size and @versions[id].field == field }
  }
  // The index has every version, in order.
  claim every id, version in @versions {
    @ids_by_field.get(version.field) is some(ids) and ids.has(id)
  }
  claim every _, ids in @ids_by_field { is_rising(ids) }
  // Every version belongs to a commit.
  claim @commit_ends.is_sorted() and (@commit_ends.last() else 0) == @versions.size

pub spec fn is_rising(numbers: [Size]) -> Bool {
  every later in 0..numbers.size {
    every earlier in 0..later { numbers[earlier] < numbers[later] }
  }
}

// A version has a copied or filled-in part that doesn't come after its source, or holds other text.
pub type SourceMismatch {}

// A version comes after its sources, and no linked part holds any text but its source's. So none
// outlives an erased original.
pub spec fn follows_sources(versions: [Version], id: Int) -> Bool {
  version = versions.get(id) else return false
  (if version.source is some(source) { source < id })
    and every part in 0..version.content.part_count() {
      if version.link_of(part) is some(link) {
        link.version < id
          and if version.content.is_kept(part) {
            version.content.text_of(part) == versions[link.version].content.text_of(link.part)
          }
      }
    }
}

fn agrees_with_sources(earlier: [Version], version: Version) -> Bool {
  if version.source is some(source) and source >= earlier.size { return false }
  for part in 0..version.content.part_count() {
    link = version.link_of(part) else continue
    original = earlier.get(link.version) else return false
    text = version.content.text_of(part) else continue
    if original.content.text_of(link.part) != text { return false }
  }

  true
}

pub fn History.new() -> History { History {} }

pub fn History.now(self) -> Size { @commit_ends.size }

// Whether every version and moment of an earlier history is as it was.
pub spec fn History.extends(self, was: History) -> Bool {
  was.versions.is_prefix_of(@versions)
    and was.commit_ends.is_prefix_of(@commit_ends)
    and every field: Field, moment: Size {
      if moment <= was.now() {
        @find(field, moment) == was.find(field, moment)
          and @read(field, moment) == was.read(field, moment)
      }
    }
}

// Adds a commit as the next moment.
pub fn History.append(edit self, take commit: List<Version>) {
  spec was = old self

  // It's refused only for a copy or a part that doesn't follow its source, or holds another text.
  spec all = was.versions + old commit
  claim succeeds == every id in was.versions.size..all.size { follows_sources(all, id) }

  // It's added whole or not at all.
  claim if fails { identical(self, was) }
  claim if succeeds {
    @now() == was.now() + 1
      and @versions == was.versions + old commit
      and @committed_at(@now()) == old commit
  }

  claim @extends(was)

  // The new moment has the commit's last write to each field, and otherwise what was there before.
  claim every field: Field {
    if succeeds {
      if (old commit).last_where(version => version.field == field) is some(written) {
        @read(field, @now()) == written.content
      } else {
        @read(field, @now()) == was.read(field, was.now())
      }
    }
  }

  first_id = @versions.size
  @versions.append(commit)
  for id in first_id..@versions.size {
    if not agrees_with_sources(@versions[..id], @versions[id]) {
      @versions.truncate(first_id)
      fail SourceMismatch {}
    }
  }

  for id in first_id..@versions.size {
    invariant every _, ids in @ids_by_field {
      is_rising(ids) and every earlier in ids { earlier < id }
    }

    field = @versions[id].field
    edit field_ids = @ids_by_field.get_or_insert(field, [])
    if field_ids.is_empty() { @first_ids_by_owner.get_or_insert(field.owner, []).push(id) }
    field_ids.push(id)
  }

  @commit_ends.push(@versions.size)
}

// Returns the moment at which a version was committed.
pub fn History.moment_of(self, id: VersionId) -> Size {
  claim if id < @versions.size {
    1 <= result <= @now() and @size_at(result - 1) <= id < @size_at(result)
  }

  @commit_ends.partition_point(end => end <= id) + 1
}

// Returns the versions that one commit wrote.
pub fn History.committed_at(self, moment: Size) -> [Version] {
  require 1 <= moment <= @now()

  @versions[@size_at(moment - 1)..@size_at(moment)]
}

// Returns every field that has ever been written, in order of owner and then name.
pub fn History.fields(self) -> List<Field> {
  @ids_by_field.keys().sorted_by(field => (field.owner[..], field.name[..]))
}

// Returns just one owner's, in order of name.
pub fn History.fields_of(self, owner: Name) -> List<Field> {
  ids: [VersionId] = @first_ids_by_owner.get(owner) else []
  ids.map(id => @versions[id].field).sorted_by(field => field.name[..])
}

// Returns all of a field's versions, oldest first.
pub fn History.ids_of(self, field: Field) -> [VersionId] { @ids_by_field.get(field) else [] }

pub spec fn History.is_written_after(self, field: Field, moment: Size) -> Bool {
  any id, version in @versions { version.field == field and @moment_of(id) > moment }
}

pub fn History.has_changed(self, field: Field, since: Size) -> Bool {
  claim result == @is_written_after(field, since)

  @ids_of(field).last() is some(id) and @moment_of(id) > since
}

// The last version of a field among those that had been committed by a moment.
pub spec fn History.latest(self, field: Field, moment: Size) -> Int? {
  require moment <= @now()

  @versions[..@size_at(moment)].find_last_where(version => version.field == field)
}

// Returns the version that a field had at a moment, or none if it hadn't been written yet.
pub fn History.find(self, field: Field, moment: Size) -> VersionId? {
  require moment <= @now()

  claim result == @latest(field, moment)

  end = @size_at(moment)
  ids = @ids_of(field)
  ids[..ids.partition_point(id => id < end)].last()
}

pub fn History.read(self, field: Field, moment: Size) -> Content? {
  require moment <= @now()

  claim if @latest(field, moment) is some(id) {
    result == @versions[id].content
  } else {
    result is none
  }

  claim if moment == 0 { result is none }

  @versions[try @find(field, moment)].content
}

// Returns how many versions had been committed by a moment.
pub fn History.size_at(self, moment: Size) -> Size {
  require moment <= @now()

  if moment == 0 { 0 } else { @commit_ends[moment - 1] }
}

// Whether a part is in one of the person's fields, or came through one by any route.
pub spec fn comes_from(versions: [Version], id: Int, part: Size, person: Str) -> Bool {
  decreases id

  0 <= id < versions.size
    and (versions[id].field.owner == person
      or versions[id].link_of(part) is some(link)
        and link.version < id
        and comes_from(versions, link.version, link.part, person))
}

// Whether erasing the person has to blank a part.
pub spec fn must_blank(versions: [Version], id: Int, part: Size, person: Str) -> Bool {
  comes_from(versions, id, part, person) and versions[id].content.is_kept(part)
}

// Whether erasing the person has to blank any part of a version.
pub spec fn must_erase(versions: [Version], id: Int, person: Str) -> Bool {
  0 <= id < versions.size
    and any part in 0..versions[id].content.part_count() { must_blank(versions, id, part, person) }
}

// Whether this is an earlier version with the person's parts blanked, and every other in its place.
pub spec fn is_blanked_version(version: Version, was: [Version], id: Int, person: Str) -> Bool {
  before = was.get(id) else return false
  version == Version { ..before, content: version.content }
    and (must_erase(was, id, person) or version == before)
    and version.content.part_count() == before.content.part_count()
    and every part in 0..before.content.part_count() {
      version.content.text_of(part)
        == if must_blank(was, id, part, person) { none } else { before.content.text_of(part) }
    }
}

// The same, of an earlier history's versions from `first_id` on.
pub spec fn is_blanked(versions: [Version], first_id: Size, was: History, person: Name) -> Bool {
  every position, version in versions {
    is_blanked_version(version, was.versions, first_id + position, person)
  }
}

pub spec fn History.is_erasure_of(self, was: History, person: Name) -> Bool {
  @commit_ends == was.commit_ends and is_blanked(@versions, 0, was, person)
}

// Blanks each part that's in the person's fields or came through them. Returns the versions that it
// changed, oldest first.
pub fn History.erase(edit self, person: Name) -> List<VersionId> {
  spec was = old @versions
  claim @versions.size == was.size and @now() == (old self).now()
  claim every id in 0..was.size { is_blanked_version(@versions[id], was, id, person) }

  claim every id in 0..was.size { result.has(id) == must_erase(was, id, person) }
  claim every id in result { id < was.size }
  claim result.size == range_list(0, was.size).count(id => must_erase(was, id, person))

  // None of the person's fields has a part left, at any moment.
  claim every field: Field, moment: Size {
    if moment <= @now() and field.owner == person and @read(field, moment) is some(content) {
      not content.has_value()
    }
  }

  // What was typed into someone else's field stays there, wherever it has been used.
  claim every id, version in was {
    every part in 0..version.content.part_count() {
      if version.field.owner != person and version.link_of(part) is none {
        @versions[id].content.text_of(part) == version.content.text_of(part)
      }
    }
  }

  // Every read finds the same version as before, so only those that were blanked read differently.
  claim every field: Field, moment: Size {
    if moment <= @now() { @find(field, moment) == (old self).find(field, moment) }
  }

  claim @is_erasure_of(old self, person)

  var blanked = List<VersionId>()
  for id in 0..@versions.size {
    invariant @versions.size == was.size
    invariant every done in 0..id { is_blanked_version(@versions[done], was, done, person) }
    invariant every later in id..was.size { @versions[later] == was[later] }
    invariant every each: VersionId {
      blanked.has(each) == (each < id and must_erase(was, each, person))
    }

    invariant blanked.size == range_list(0, id).count(done => must_erase(was, done, person))

    proof parts_to_blank_are_theirs(@versions[..id], was, person)
    if erase_parts(edit @versions[id], @versions[..id], person) { blanked.push(id) }
  }

  prove every id in 0..was.size { follows_sources(@versions, id) } by {
    still_follows_sources(@versions, was, id, person)
  }

  blanked
}

// Returns whether it blanked anything.
fn erase_parts(edit version: Version, earlier: [Version], person: Str) -> Bool {
  spec was = old version
  claim result
    == any part in 0..was.content.part_count() { is_part_to_blank(was, part, earlier, person) }
  claim version == Version { ..was, content: version.content } and (result or version == was)
  claim version.content.part_count() == was.content.part_count()
  claim every part in 0..was.content.part_count() {
    version.content.text_of(part)
      == if is_part_to_blank(was, part, earlier, person) { none } else { was.content.text_of(part) }
  }

  var is_changed = false
  for part in 0..version.content.part_count() {
    invariant every each in 0..was.content.part_count() {
      version.content.text_of(each)
        == if each < part and is_part_to_blank(was, each, earlier, person) {
          none
        } else {
          was.content.text_of(each)
        }
    }

    if is_part_to_blank(version, part, earlier, person) {
      version.content.blank(part)
      is_changed = true
    }
  }

  is_changed
}

// The person has been erased from the earlier versions, so a part that came through their fields
// has just lost its original.
fn is_part_to_blank(version: Version, part: Size, earlier: [Version], person: Str) -> Bool {
  has_lost_original = version.link_of(part) is some(link)
    and earlier.get(link.version) is some(original)
    and not original.content.is_kept(link.part)
  version.content.is_kept(part) and (has_lost_original or version.field.owner == person)
}

proof fn parts_to_blank_are_theirs(earlier: [Version], was: [Version], person: Str) {
  require follows_sources(was, earlier.size)
  require every id, version in earlier { is_blanked_version(version, was, id, person) }

  claim every part: Size {
    is_part_to_blank(was[earlier.size], part, earlier, person)
      == must_blank(was, earlier.size, part, person)
  }
}

proof fn still_follows_sources(now: [Version], was: [Version], id: Int, person: Str) {
  require now.size == was.size and follows_sources(was, id)
  require every each, version in now { is_blanked_version(version, was, each, person) }

  claim follows_sources(now, id)
}

// A part that came through the person's fields is still in one of them.
pub proof fn original_is_kept(versions: [Version], id: Int, part: Size, person: Str) {
  require every each in 0..versions.size { follows_sources(versions, each) }
  decreases id

  claim if must_blank(versions, id, part, person) {
    any original in 0..=id {
      versions[original].field.owner == person and versions[original].content.has_value()
    }
  }

  if 0 <= id < versions.size and versions[id].link_of(part) is some(link) and link.version < id {
    original_is_kept(versions, link.version, link.part, person)
  }
}

// Erasing two people leaves every part the same in either order.
pub proof fn erasures_commute(
  was: History,
  a: Name,
  b: Name,
  after_a: History,
  after_a_b: History,
  after_b: History,
  after_b_a: History,
) {
  require after_a.is_erasure_of(was, a) and after_a_b.is_erasure_of(after_a, b)
  require after_b.is_erasure_of(was, b) and after_b_a.is_erasure_of(after_b, a)

  claim after_a_b.commit_ends == after_b_a.commit_ends
  claim every id, one in after_a_b.versions {
    after_b_a.versions.get(id) is some(other)
      and one.field == other.field
      and one.content.part_count() == other.content.part_count()
      and every part in 0..one.content.part_count() {
        one.content.text_of(part) == other.content.text_of(part)
      }
  }

  prove every id: Int, part: Size {
    comes_from(after_a.versions, id, part, b) == comes_from(was.versions, id, part, b)
      and comes_from(after_b.versions, id, part, a) == comes_from(was.versions, id, part, a)
  } by {
    routes_stay(after_a.versions, was.versions, id, part, b)
    routes_stay(after_b.versions, was.versions, id, part, a)  // And in the other order.
  }
}

// Where a part came from doesn't depend on what has been blanked.
proof fn routes_stay(now: [Version], was: [Version], id: Int, part: Size, person: Str) {
  require now.size == was.size
  require every each, version in now {
    version == Version { ..was[each], content: version.content }
  }

  decreases id

  claim comes_from(now, id, part, person) == comes_from(was, id, part, person)

  if 0 <= id < was.size and was[id].link_of(part) is some(link) and link.version < id {
    routes_stay(now, was, link.version, link.part, person)
  }
}
