// Rebuilds a store's memory from its log.
part of store

// What the log's entries add up to.
type Replay {
  history: History,
  commit_files: List<Int> = [],
  receipts: List<Receipt> = [],
  erased_at: Map<Name, Size> = Map(),  // The moment of each person's latest confirmed erasure.
  unconfirmed: Receipt? = none,
  erasures: List<PastErasure> = [],  // Confirmed or not.
}
  claim @commit_files.size == @history.now()
  claim every _, moment in @erased_at { moment <= @history.now() }

fn Replay.apply(edit self, file: Int, found: Entry) {
  claim if succeeds and found is :commit(logged) {
    @commit_files == old @commit_files + [file]
      and @history.now() == logged.moment
      and @history.committed_at(logged.moment) == logged.versions
  } else {
    @commit_files == old @commit_files
  }

  claim if succeeds and found is :erasure_begun(begun) { @unconfirmed == begun }

  // Nothing but its confirmation can follow the start of an erasure.
  claim if succeeds and old @unconfirmed is some(begun) {
    found == :erasure_confirmed(begun.number) and @erased_at.get(begun.person) == @history.now()
  }

  // No entry makes an erasure reach less far.
  claim every person, moment in old @erased_at {
    @erased_at.get(person) is some(latest) and latest >= moment
  }

  match found {
    :commit(commit) => {
      if @unconfirmed is not none or commit.moment != @history.now() + 1 { fail OutOfPlace {} }
      @history.append(commit.versions) catch _ { fail OutOfPlace {} }
      @commit_files.push(file)
    }
    :erasure_begun(receipt) => {
      if @unconfirmed is not none or receipt.number != @receipts.size + 1 { fail OutOfPlace {} }
      end = @history.versions.size
      @erasures.push(PastErasure { person: receipt.person, end, versions: receipt.versions })
      @unconfirmed = receipt
    }
    :erasure_confirmed(number) => {
      receipt = @unconfirmed.take() else fail OutOfPlace {}
      if receipt.number != number { fail OutOfPlace {} }
      @erased_at[receipt.person] = @history.now()
      @receipts.push(receipt)
    }
  }
}

// Blanks, in memory, the versions that an unconfirmed erasure hadn't reached, and returns them.
fn Replay.blank_the_rest(edit self) -> List<VersionId> {
  if @unconfirmed is some(receipt) { @history.erase(receipt.person) } else { [] }
}

// This notices a file that was put back from before an erasure, with the values in it.
fn Replay.markers_match_receipts(self) -> Bool {
  markers.match_receipts(@history.versions, @erasures)
}

// A file from another copy of the store may have the right number of markers, in the wrong places.
fn Replay.has_erased_value(self) -> Bool {
  claim result or every person, moment in @erased_at {
    every id in 0..@history.size_at(moment) { not must_erase(@history.versions, id, person) }
  }

  for id, version in @history.versions {
    if version.content.has_value()
        and @erased_at.get(version.field.owner) is some(moment)
        and id < @history.size_at(moment) {
      return true
    }
  }

  prove every person, moment in @erased_at {
    every id in 0..@history.size_at(moment) {
      every part: Size { not must_blank(@history.versions, id, part, person) }
    }
  } by {
    original_is_kept(@history.versions, id, part, person)
  }

  false
}
