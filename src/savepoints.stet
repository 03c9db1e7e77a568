// The places that one transaction has marked. Going back to one costs only as much as it drops.
import ./field { Name }

// A later mark has a higher rank, even if nothing was written in between.
pub data Mark { rank: Size, write_count: Size }

pub type Savepoints {
  pub readonly marks: Map<Name, Mark> = Map(),
  // A name that's marked again stays at its earlier rank too, so that no other rank has to change.
  names_by_rank: List<Name> = [],
}
  // Each mark is at its name's last rank.
  claim every name, mark in @marks { @names_by_rank.get(mark.rank) == name }
  claim every rank, name in @names_by_rank {
    if @marks.get(name) is some(mark) { rank <= mark.rank }
  }

pub fn Savepoints.new() -> Savepoints { Savepoints {} }

// Whether this name now has the last mark, and every other name is as it was.
pub spec fn Savepoints.adds_mark(self, was: Savepoints, name: Name) -> Bool {
  last = @marks.get(name) else return false
  every other: Name {
    other == name
      or (@marks.get(other) == was.marks.get(other)
        and if @marks.get(other) is some(mark) { mark.rank < last.rank })
  }
}

// Whether the marks that are left are this name's and those from before it.
pub spec fn Savepoints.drops_marks_after(self, was: Savepoints, name: Name) -> Bool {
  last = was.marks.get(name) else return false
  every other: Name {
    if was.marks.get(other) is some(mark) and mark.rank <= last.rank {
      @marks.get(other) == mark
    } else {
      not @marks.has(other)
    }
  }
}

pub fn Savepoints.mark(edit self, name: Name, write_count: Size) {
  claim @adds_mark(old self, name) and @marks[name].write_count == write_count

  @marks[name] = Mark { rank: @names_by_rank.size, write_count }
  @names_by_rank.push(name)
}

// Drops the marks that came after this one, and returns how many writes there were at it. Returns
// none if the name isn't marked.
pub fn Savepoints.return_to(edit self, name: Name) -> Size? {
  claim if (old @marks).get(name) is some(found) {
    result == found.write_count and @drops_marks_after(old self, name)
  } else {
    result is none and identical(self, old self)
  }

  mark = try @marks.get(name)
  for later in mark.rank + 1..@names_by_rank.size {
    invariant every other, earlier in old @marks {
      if earlier.rank <= mark.rank { @marks.get(other) == earlier }
    }

    @marks.swap_remove(@names_by_rank[later])
  }

  @names_by_rank.truncate(mark.rank + 1)
  mark.write_count
}
