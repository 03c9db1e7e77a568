import ./samples { copied, deleted, named, typed }

fn commit_of(moment: Size, value: Str) -> Entry {
  :commit(Commit { moment, versions: [typed("ada/email", value)] })
}

test "an entry is a line of JSON behind its checksum" {
  blank = Version { field: named("bob/email"), content: :erased }
  versions: List<Version> = [copied("desk/mail", "é", 7), deleted("ada/email"), blank]
  expect encode(:commit(Commit { moment: 3, versions }))
    == "bd8d2fc1\t"
      + `{"commit":{"moment":3,"versions":[{"field":"desk/mail","content":{"value":"é"},"source":7},`
      + `{"field":"ada/email","content":"deleted"},{"field":"bob/email","content":"erased"}]}}`
      + "\n"
}

test "entries read back, whatever their values hold" (values: List<Text>) {
  entries = values.map(value => commit_of(1, value))
  file = entries.map(entry => encode(entry)).join("")
  expect decode(file) == Contents { entries, whole_size: file.size }
}

test "a last entry that's cut short or has a hole is left out" {
  first = encode(commit_of(1, "a"))
  var last = encode(commit_of(2, entry_start)).into_bytes()
  at = each(0..last.size)
  if each(true, false) { last.truncate(at) } else { last[at] = 0 }

  expect decode(concat([first, last]))
    == Contents { entries: [commit_of(1, "a")], whole_size: first.size }
}

test "damage to any byte of an earlier entry is reported" {
  var first = encode(commit_of(1, "a")).into_bytes()
  first[each(0..first.size)] ^= each(1, 0x20, 0x80)
  expect decode(concat([first, encode(commit_of(2, "b"))])) fails BadLine { number: 1 }
}

test "an entry of an unknown kind isn't taken for a torn one" {
  body = `{"merge":1}`
  expect decode("{checksum(body)}\t{body}\n") fails BadLine { number: 1 }
}
