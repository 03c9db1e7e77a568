import ./samples { composed, link, named, typed }

fn blank(field: Str) -> Version { Version { field: named(field), content: :erased } }

fn rota(texts: [Text?]) -> Version { composed("desk/rota", texts, [link(0), link(0), link(1)]) }

// The receipt's other counts aren't checked.
fn erasure_of(person: Name, end: VersionId, versions: Size) -> LoggedReceipt {
  receipt = Receipt {
    number: 1,
    person,
    versions,
    copies: 0,
    log_entries: 0,
    files: 0,
    transactions: 0,
  }

  LoggedReceipt { receipt, end }
}

const ada = erasure_of("ada", end: 3, versions: 2)
const bob = erasure_of("bob", end: 3, versions: 2)

test "a version counts once for each erasure that blanked a part of it" {
  versions = [blank("ada/name"), blank("bob/name"), rota([none, none, none])]
  expect match_receipts(versions, [ada, bob])
  expect not match_receipts(versions, [erasure_of("ada", end: 3, versions: each(1, 3)), bob])
}

test "a blank that a version was written with counts for nobody" {
  versions = [blank("ada/name"), typed("bob/name", "Bob"), rota([none, none, "Bob"])]
  first = erasure_of("ada", end: 2, versions: 1)
  expect match_receipts(versions, [first, erasure_of("ada", end: 3, versions: 0)])
}

test "a marker that no erasure left is noticed, even beside one that counts" {
  names: List<Version> = [blank("ada/name"), typed("bob/name", "Bob")]
  expect match_receipts(names + [rota([none, none, "Bob"])], [ada])
  expect not match_receipts(names + [rota([none, none, none])], [ada])
}
