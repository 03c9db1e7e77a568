// The places that one transaction has marked. Going back to one costs only as much as it drops.
import ./field { Name }

// A later mark has a higher rank, even if nothing was written in between.
pub data Mark { rank: Size, write_count: Size }

pub type Savepoints {
  pub readonly marks: Map<Name, Mark> = Map(),
  // A name that's marked again stays at its earlier rank too, so that no other rank has to change.
  names_by_rank: List<Name> = [],
}

pub fn Savepoints.new() -> Savepoints { Savepoints {} }

pub fn Savepoints.mark(edit self, name: Name, write_count: Size) {
  @marks[name] = Mark { rank: @names_by_rank.size, write_count }
  @names_by_rank.push(name)
}

// Drops the marks that came after this one, and returns how many writes there were at it. Returns
// none if the name isn't marked.
pub fn Savepoints.return_to(edit self, name: Name) -> Size? {
  mark = try @marks.get(name)
  for later in @names_by_rank.split_off(mark.rank + 1) { @marks.swap_remove(later) }
  mark.write_count
}
