// Rebuilds a store's memory from its log.
part of store

// What the log's entries add up to.
type Replay {
  history: History,
  commit_files: List<Int> = [],
  confirmed: List<LoggedReceipt> = [],
  unconfirmed: Receipt? = none,  // If there is one, it's the log's last entry.
}
  claim @commit_files.size == @history.now()
  claim every erasure in @confirmed { erasure.end <= @history.versions.size }

fn Replay.receipts(self) -> List<Receipt> { @confirmed.map(erasure => erasure.receipt) }

fn Replay.apply(edit self, file: Int, found: Entry) {
  claim if succeeds and found is :commit(logged) {
    @commit_files == old @commit_files + [file]
      and @history.now() == logged.moment
      and @history.committed_at(logged.moment) == logged.versions
  } else {
    @commit_files == old @commit_files
  }

  claim if succeeds and found is :erasure_begun(begun) { @unconfirmed == begun }

  // Nothing but its confirmation can follow the start of an erasure.
  claim if succeeds and old @unconfirmed is some(begun) {
    found == :erasure_confirmed(begun.number)
      and @confirmed.last() == LoggedReceipt { receipt: begun, end: @history.versions.size }
  }

  // No entry makes an erasure reach less far.
  claim (old @confirmed).is_prefix_of(@confirmed)

  match found {
    :commit(commit) => {
      if @unconfirmed is not none or commit.moment != @history.now() + 1 { fail OutOfPlace {} }
      @history.append(commit.versions) catch _ { fail OutOfPlace {} }
      @commit_files.push(file)
    }
    :erasure_begun(receipt) => {
      if @unconfirmed is not none or receipt.number != @confirmed.size + 1 { fail OutOfPlace {} }
      @unconfirmed = receipt
    }
    :erasure_confirmed(number) => {
      receipt = @unconfirmed.take() else fail OutOfPlace {}
      if receipt.number != number { fail OutOfPlace {} }
      @confirmed.push(LoggedReceipt { receipt, end: @history.versions.size })
    }
  }
}

// Blanks, in memory, the versions that an unconfirmed erasure hadn't reached, and returns them.
fn Replay.blank_the_rest(edit self) -> List<VersionId> {
  if @unconfirmed is some(receipt) { @history.erase(receipt.person) } else { [] }
}

// This notices a file that was put back from before an erasure, with the values in it.
fn Replay.markers_match_receipts(self) -> Bool {
  var erasures = copy @confirmed
  if @unconfirmed is some(receipt) {
    erasures.push(LoggedReceipt { receipt, end: @history.versions.size })
  }

  markers.match_receipts(@history.versions, erasures)
}

// A file from another copy of the store may have the right number of markers, in the wrong places.
fn Replay.has_erased_value(self) -> Bool {
  claim result or every erasure in @confirmed {
    every id in 0..erasure.end {
      not must_erase(@history.versions, id, erasure.receipt.person)
    }
  }

  ends = furthest_ends(@confirmed)
  for id, version in @history.versions {
    if version.content.has_value() and ends.get(version.field.owner) is some(end) and id < end {
      return true
    }
  }

  prove every erasure in @confirmed {
    every id in 0..erasure.end {
      every part: Size {
        not must_blank(@history.versions, id, part, erasure.receipt.person)
      }
    }
  } by {
    original_is_kept(@history.versions, id, part, erasure.receipt.person)
  }

  false
}

// Returns how far each person's erasures have reached.
fn furthest_ends(erasures: [LoggedReceipt]) -> Map<Name, VersionId> {
  claim every erasure in erasures {
    result.get(erasure.receipt.person) is some(end) and end >= erasure.end
  }

  var ends = Map<Name, VersionId>()
  for erasure in erasures {
    edit end = ends.get_or_insert(erasure.receipt.person, 0)
    end = max(end, erasure.end)
  }

  ends
}
