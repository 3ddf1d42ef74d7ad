import random
import ./simulated { Chip }

fn Log.has_text(edit self, key: u16, text: Str) -> Bool {
  @find(key) is some(found) and found.holds(:text, text)
}

fn Log.save(edit self, changes: [Change]) {
  plan = @plan(changes)
  @append(changes, plan)
}

test "a new value replaces the old one" with Flash = Chip.new(3, 128) {
  var log = Log.format(Flash.geometry())
  log.save([:set(1, :text("one")), :set(2, :text("two"))])
  log.save([:set(1, :text("uno!")), :remove(2)])
  expect log.has_text(1, "uno!") and not log.has_text(1, "uno?") and log.find(2) is none
  expect log.live_size == 12 and log.room() == 128 - 24 - 11 - 11 - 12 - 8
}

test "a reclaim moves live values, and leaves the rest behind" {
  long = "a value that's longer than the buffer that it's moved through"
  with Flash = Chip.new(each(2, 3, 4), 256) {
    var log = Log.format(Flash.geometry())
    log.save([:set(1, :text("stale")), :set(2, :text(long)), :set(3, :text("gone"))])
    log.save([:set(1, :text("fresh")), :remove(3)])
    for _ in 0..6 {
      _ = log.turn()
      expect log.has_text(1, "fresh") and log.has_text(2, long) and log.find(3) is none
    }

    // After six turns, the values have just been moved again.
    expect log.room() == 256 - 24 - log.live_size
  }
}

test "a record that runs past its sector is reported" with Flash = Chip.new(2, 128) {
  _ = Log.format(Flash.geometry())
  header = Header { status: :applied, key: 1, kind: :bytes, size: 128 - 24 - 8 + 1, checksum: 0 }
  Flash.program(0, 24, header.encode().le_bytes())
  expect Log.open(Flash.geometry()) fails Unusable.damaged
}

test "reclaiming stops after one round, and loses nothing" with Flash = Chip.new(3, 128) {
  var log = Log.format(Flash.geometry())
  text = "x".repeat(90)
  for key in 0..2 {
    log.make_room(98)
    log.save([:set(u16(key), :text(text))])
  }

  before = Flash.erase.calls.size
  expect log.make_room(9) fails Unusable.damaged
  expect Flash.erase.calls.size == before + 2
  expect log.has_text(0, text) and log.has_text(1, text)
}

test "a hint that leads to the wrong record is reported" with Flash = Chip.new(2, 128) {
  var log = Log.format(Flash.geometry())
  log.save([:set(1, :text("old")), :set(2, :text("two"))])
  log.save([:set(1, :text("new"))])

  // These are the retired record, another key's and blank flash.
  log.hints.note_at(1, 0, each(24, 35, 57))
  expect log.find(1) fails Unusable.damaged
}

test "a chip with no ring is damaged just if a whole record is on it" (header: Header, seed: Int) {
  var rng = random.new(seed)
  contents = rng.bytes(header.size)
  checksum = if rng.chance(0.5) { record.checksum(contents) } else { header.checksum }
  removal = Header { status: :applied, key: 1, kind: :removal, size: 0, checksum: 0xffff }
  is_followed = rng.chance(0.3)
  var bytes = concat([Header { ..header, checksum }.encode().le_bytes(), contents])
  if is_followed { bytes.extend(removal.encode().le_bytes()) }

  is_whole = checksum == record.checksum(contents)
  was_used = (header.status is not :uncommitted and is_whole) or is_followed

  // It lies anywhere, among bytes that are blank, zeroed or like a status.
  var sector = List.filled(8192, try rng.choice([u8(0xff), 0, 0xe0]))
  last_offset = sector.size - bytes.size
  offset = each(24, rng.below(last_offset), last_offset)
  sector[offset..offset + bytes.size].copy_from(bytes)
  with Flash = Chip.new(2, 8192) {
    Flash.program(rng.below(2), 0, sector)
    if was_used {
      expect Log.open(Flash.geometry()) fails Unusable.damaged
    } else {
      expect Log.open(Flash.geometry()) fails Unusable.unformatted
    }
  }
}
