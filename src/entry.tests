import ./samples { composed, copied, deleted, link, named, typed }

fn commit_of(moment: Size, value: Str) -> Entry {
  :commit(Commit { moment, versions: [typed("ada/email", value)] })
}

test "an entry is a line of JSON behind its checksum" {
  blank = Version { field: named("bob/email"), content: :erased }
  versions: List<Version> = [copied("desk/mail", "é", 7), deleted("ada/email"), blank]
  expect encode(:commit(Commit { moment: 3, versions }))
    == "bd8d2fc1\t"
      + `{"commit":{"moment":3,"versions":[{"field":"desk/mail","content":{"value":"é"},"source":7},`
      + `{"field":"ada/email","content":"deleted"},{"field":"bob/email","content":"erased"}]}}`
      + "\n"
}

test "a composed version is saved with its links, and a blank part as a bare marker" {
  rota = composed("desk/rota", ["Mon: ", none], [none, link(7, 2)])
  logged = Entry.commit(Commit { moment: 3, versions: [rota] })
  expect encode(logged).cut('\t').1
    == `{"commit":{"moment":3,"versions":[{"field":"desk/rota",`
      + `"content":{"parts":[{"kept":"Mon: "},"erased"]},"links":[null,{"version":7,"part":2}]}]}}`
      + "\n"
  expect decode(encode(logged)).entries == [logged]
}

test "entries read back, whatever their values hold" (values: List<Text>) {
  entries = values.map(value => commit_of(1, value))
  file = entries.map(entry => encode(entry)).join("")
  expect decode(file) == Contents { entries, whole_size: file.size }
}

test "a last entry that's cut short or has a hole is left out" {
  first = encode(commit_of(1, "a"))
  var last = encode(commit_of(2, entry_start)).into_bytes()
  at = each(0..last.size)
  if each(true, false) { last.truncate(at) } else { last[at] = 0 }

  expect decode(concat([first, last]))
    == Contents { entries: [commit_of(1, "a")], whole_size: first.size }
}

test "damage to any byte of an earlier entry is reported" {
  var first = encode(commit_of(1, "a")).into_bytes()
  first[each(0..first.size)] ^= each(1, 0x20, 0x80)
  expect decode(concat([first, encode(commit_of(2, "b"))])) fails BadLine { number: 1 }
}

// A run of bytes, which starts at `start` modulo the size of what it's in.
data Span { start: u16, size: u8 }

fn overwrite(edit bytes: [u8], span: Span, byte: u8) {
  start = Int(span.start) % bytes.size
  for at in start..min(start + Int(span.size), bytes.size) { bytes[at] = byte }
}

test "whatever a crash leaves of the last entry, just that one is left out" (
  value: Text,
  holes: List<Span>,
  missing_at_end: u8,
) {
  (first, whole) = (encode(commit_of(1, "a")), encode(commit_of(2, value)))
  var torn = copy whole.bytes
  for hole in holes { overwrite(edit torn, hole, 0) }
  torn.truncate(max(torn.size - Int(missing_at_end), 0))
  if torn == whole.bytes { return }

  expect decode(concat([first, torn]))
    == Contents { entries: [commit_of(1, "a")], whole_size: first.size }
}

type NonZero = u8 where it != 0

test "whatever is written over confirmed entries, none is left out" (
  values: List<Text>,
  changes: List<(Span, NonZero)>,
) {
  sound = (values + ["last"]).map(value => encode(commit_of(1, value))).join("").into_bytes()
  var file = copy sound

  // A changed line that has lost its newline too can't be told from one that was cut short.
  for (span, byte) in changes { overwrite(edit file[..sound.size - 1], span, byte) }
  first_change = List.filled_by(file.size, at => file[at] != sound[at]).find(true) else return

  line = sound[..first_change].count(byte => byte == '\n') + 1
  expect decode(file) fails BadLine { number: line }
}

test "damage to any byte of the last entry is reported" {
  var last = encode(commit_of(2, "b")).into_bytes()
  last[each(0..last.size)] ^= each(1, 0x20, 0x80)
  expect decode(concat([encode(commit_of(1, "a")), last])) fails BadLine { number: 2 }
}

test "holes in two entries aren't taken for one crash" {
  var line = encode(commit_of(1, "a")).into_bytes()
  line[each(0..line.size - 1)] = 0
  expect decode(concat([line, line])) fails BadLine { number: 1 }
}

test "an entry of an unknown kind isn't taken for a torn one" {
  body = `{"merge":1}`
  expect decode("{checksum(body)}\t{body}\n") fails BadLine { number: 1 }
}

test "an entry of an unknown kind gets its newline back too" {
  body = `{"merge":1}`
  var file = "{checksum(body)}\t{body}".into_bytes()
  expect restore_newline(edit file)
  expect decode(file) fails BadLine { number: 1 }
}

test "a torn entry isn't whole just because its start matches the checksum" {
  body = json.encode(commit_of(1, "é}")).into_bytes()
  start = body[..each(0..body.size - 1)]
  var file = concat([checksum(start), "\t", start, each("", "\0")])
  expect not restore_newline(edit file)
  expect decode(file) == Contents { entries: [], whole_size: 0 }
}
