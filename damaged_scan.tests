import ./simulated { Chip }

const value: [u8] = [1, 2, 3, 4, 5, 6, 7, 8]

fn header_of(key: u16, status: Status = :applied) -> Header {
  Header { status, key, kind: :int, size: 8, checksum: record.checksum(value) }
}

// Returns what's read from these headers, each with `stored` behind it.
fn read_back(words: [u64], stored: [u8] = value) -> (List<(u16, Standing)>, Ending) {
  with Flash = Chip.new(2, 128) {
    for n, word in words { Flash.program(0, 16 * n, concat([word.le_bytes(), stored])) }
    var records = DamagedScan { sector: 0, offset: 0, end: 128 }, seen = List<(u16, Standing)>()
    records.may_hold_group = records.unapplied_group() is not none
    while records.next() is some(found) { seen.push((found.record.header.key, found.standing)) }
    (seen, records.ending)
  }
}

test "a flipped bit behind the status is mended, even with another in a number" {
  flipped = header_of(1).encode() ^ u64(1) << each(8..64)
  stored = value.load_le64(0) ^ each(u64(0), 1, 1 << 63)
  expect read_back([flipped, header_of(2).encode()], stored.le_bytes())
    == ([(1, :applied), (2, :applied)], :clean)
}

test "a flipped status leaves it to the later records to say whether a value is current" {
  bit = u64(1) << each(0..8)
  expect read_back([header_of(1).encode() ^ bit]) == ([(1, :doubtful)], :clean)
  expect read_back([header_of(1, :retired).encode() ^ bit]) is ([(1, :doubtful | :retired)], :clean)
}

test "a flag of another size isn't a record" {
  expect read_back([Header { ..header_of(1), kind: :flag }.encode()]) == ([], :damaged)
}

test "a group that's committed counts only if it's whole" {
  first = header_of(1, :committed).encode()
  expect read_back([first, header_of(2).encode()]) == ([(1, :committed), (2, :applied)], :clean)
  expect read_back([first, header_of(1).encode()]) == ([], :damaged)
  expect read_back([first ^ each(0, 0x08), header_of(2).encode(), 0]) == ([], :damaged)
}

test "a torn commit with a flipped bit hides its group, if that's all that it can be" {
  torn = header_of(1, :uncommitted).encode() ^ each(0x11, 0x89)
  expect read_back([torn, header_of(2).encode()]) == ([], :torn_commit)
  expect read_back([torn, header_of(2, :retired).encode()]) == ([], :damaged)
  expect read_back([torn ^ 0x300]) == ([], :damaged)
  expect read_back([header_of(1, :uncommitted).encode() ^ 0xc5]) == ([], :damaged)
}

// Every way to damage one byte or three bits of a header, after its status.
fn small_damages() -> List<u64> {
  var damages = List<u64>()
  for position in 1..8 {
    for flips in u64(1)..256 { damages.push(flips << (8 * position)) }
  }

  for a in 8..64 {
    for b in 8..a {
      for c in 8..b { damages.push(u64(1) << a | u64(1) << b | u64(1) << c) }
    }
  }

  damages
}

// The checks are linear, so what holds of one header holds of all, while its size is unchanged.
test "damage to one byte or to three bits never passes for one flipped bit" {
  header = header_of(1)
  for damage in small_damages() {
    mended = Header.mend(header.encode() ^ damage) else continue
    expect mended == header or not is_explained(header, mended.checksum ^ header.checksum)
  }
}

test "damage to one byte or to three bits never turns one range into another" {
  header = Header { ..header_of(100), kind: :range_removal(200), size: 0, checksum: 0xffff }
  for damage in small_damages() {
    mended = Header.mend(header.encode() ^ damage) else continue
    expect mended == header or mended.kind is not :range_removal(_)
  }
}

test "a committed status doesn't begin a group, if a later range removes its key" {
  range = Header { ..header_of(0), kind: :range_removal(9), size: 0, checksum: 0xffff }
  expect read_back([header_of(1, :committed).encode(), range.encode()], [0xff; 8]) == ([], :damaged)
  expect read_back([header_of(10, :committed).encode(), range.encode()], [0xff; 8])
    == ([(10, :committed), (0, :applied)], :clean)
}
