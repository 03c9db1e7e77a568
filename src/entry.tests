import ./samples { composed, copied, deleted, link, named, typed }

fn commit_of(moment: Size, value: Str) -> Entry {
  :commit(Commit { moment, versions: [typed("ada/email", value)] })
}

fn decode_last(file: [u8]) -> Contents {
  decode(file, Leeway { may_lack_newline: true, may_be_torn: true })
}

test "an entry is a line of JSON behind its checksum" {
  blank = Version { field: named("bob/email"), content: :erased }
  versions: List<Version> = [copied("desk/mail", "é", 7), deleted("ada/email"), blank]
  expect encode(:commit(Commit { moment: 3, versions }))
    == "bd8d2fc1\t"
      + `{"commit":{"moment":3,"versions":[{"field":"desk/mail","content":{"value":"é"},"source":7},`
      + `{"field":"ada/email","content":"deleted"},{"field":"bob/email","content":"erased"}]}}`
      + "\n"
}

test "a composed version is saved with its links, and a blank part as a bare marker" {
  rota = composed("desk/rota", ["Mon: ", none], [none, link(7, 2)])
  logged = Entry.commit(Commit { moment: 3, versions: [rota] })
  expect encode(logged).cut('\t').1
    == `{"commit":{"moment":3,"versions":[{"field":"desk/rota",`
      + `"content":{"parts":[{"kept":"Mon: "},"erased"]},"links":[null,{"version":7,"part":2}]}]}}`
      + "\n"
  expect decode_last(encode(logged)).entries == [logged]
}

test "entries read back, whatever their values hold" (values: List<Text>) {
  entries = values.map(value => commit_of(1, value))
  file = entries.map(entry => encode(entry)).join("")
  expect decode_last(file) == Contents { entries }
}

// Reads a file whose second entry is torn. That's left out, unless it has lost just its newline.
fn check_torn(second: Entry, torn: [u8]) {
  (first, line) = (commit_of(1, "a"), encode(second))
  expect decode_last(concat([encode(first), torn])) == match torn.strip_prefix(line.trim_end()) {
    some(rest) => Contents {
      entries: [first, second],
      ending: Ending { lacks_newline: true, torn_size: rest.size },
    }
    none => Contents { entries: [first], ending: Ending { torn_size: torn.size } }
  }
}

test "a cut or a hole loses the last entry, unless it takes just the newline" {
  second = commit_of(2, entry_start)
  var torn = encode(second).into_bytes()
  at = each(0..torn.size)
  if each(true, false) { torn.truncate(at) } else { torn[at] = 0 }
  check_torn(second, torn)
}

test "damage to any byte of an earlier entry is reported" {
  var first = encode(commit_of(1, "a")).into_bytes()
  first[each(0..first.size)] ^= each(1, 0x20, 0x80)
  expect decode_last(concat([first, encode(commit_of(2, "b"))])) fails BadLine { number: 1 }
}

// A run of bytes, which starts at `start` modulo the size of what it's in.
data Span { start: u16, size: u8 }

fn overwrite(edit bytes: [u8], span: Span, byte: u8) {
  start = Int(span.start) % bytes.size
  for at in start..min(start + Int(span.size), bytes.size) { bytes[at] = byte }
}

test "whatever a crash leaves of the last entry, every whole entry is kept" (
  value: Text,
  holes: List<Span>,
  missing_at_end: u8,
) {
  second = commit_of(2, value)
  var torn = encode(second).into_bytes()
  for hole in holes { overwrite(edit torn, hole, 0) }
  torn.truncate(max(torn.size - Int(missing_at_end), 0))
  if torn != encode(second).bytes { check_torn(second, torn) }
}

type NonZero = u8 where it != 0

test "whatever is written over confirmed entries, none is left out" (
  values: List<Text>,
  changes: List<(Span, NonZero)>,
) {
  sound = (values + ["last"]).map(value => encode(commit_of(1, value))).join("").into_bytes()
  var file = copy sound

  // A changed line that has lost its newline too can't be told from one that was cut short.
  for (span, byte) in changes { overwrite(edit file[..sound.size - 1], span, byte) }
  first_change = List.filled_by(file.size, at => file[at] != sound[at]).find(true) else return

  line = sound[..first_change].count(byte => byte == '\n') + 1
  expect decode_last(file) fails BadLine { number: line }
}

test "damage to any byte of the last entry is reported" {
  var last = encode(commit_of(2, "b")).into_bytes()
  last[each(0..last.size)] ^= each(1, 0x20, 0x80)
  expect decode_last(concat([encode(commit_of(1, "a")), last])) fails BadLine { number: 2 }
}

test "holes in two entries aren't taken for one crash" {
  var line = encode(commit_of(1, "a")).into_bytes()
  line[each(0..line.size - 1)] = 0
  expect decode_last(concat([line, line])) fails BadLine { number: 1 }
}

test "an entry of an unknown kind isn't taken for a torn one" {
  body = `{"merge":1}`
  expect decode_last("{checksum(body)}\t{body}{each("\n", "")}") fails BadLine { number: 1 }
}

test "a torn entry isn't whole just because its start matches the checksum" {
  body = json.encode(commit_of(1, "é}")).into_bytes()
  start = body[..each(0..body.size - 1)]
  file = concat([checksum(start), "\t", start, each("", "\0")])
  expect decode_last(file) == Contents { entries: [], ending: Ending { torn_size: file.size } }
}
