// Removing a range of keys. Most of these chips have four sectors of 256 bytes.

import flashsettings { Refusal, Settings, Unreadable, Unusable }
import flashsettings/flash { ChipFailed, Flash }
import flashsettings/simulated { Chip }
import ./helpers/calls { writes }
import ./helpers/chips { chip_after, counted, numbered }
import ./helpers/damage { fill }
import ./helpers/repairs { expect_needs_consent, expect_repairs_keep }

// Of the keys up to 40, just these are set, each to its own number.
fn expect_numbered_keys(edit settings: Settings, kept: [u16]) {
  for key in u16(0)..=40 {
    expected: Int? = if kept.has(key) { Int(key) } else { none }
    expect settings.get_int(key) == expected
  }

  expect settings.used_size() == 16 * kept.size
}

test "a range is removed, with both of its ends" with Flash = chip_after(numbered(1, 6)) {
  var settings = Settings.open()
  expect settings.remove_range(2, 4) == 3
  expect_numbered_keys(edit settings, [1, 5, 6])
  settings = Settings.open()
  expect_numbered_keys(edit settings, [1, 5, 6])
}

test "settings of any type are removed, without a read for each key" with Flash = chip_after([]) {
  var settings = Settings.open()
  settings.save(0, :flag(true))
  settings.save(100, :text("home"))
  settings.save(101, :bytes([1, 2, 3]))
  settings.save(102, :float(1.5))
  settings.save(65_535, :int(7))
  before = Flash.usage.reads
  expect settings.remove_range(100, 65_535) == 4
  expect Flash.usage.reads - before < 1000
  expect settings.get_flag(0) == true and settings.used_size() == 9
  expect settings.remove_range(0, 0) == 1 and settings.used_size() == 0
}

test "a range with nothing set in it writes nothing" {
  var chip = chip_after([(1, 1), (5, 5), (9, 9)], removed: 5)
  before = writes(chip)
  with Flash = edit chip {
    var settings = Settings.open()
    expect settings.remove_range(2, 8) == 0 and settings.remove_range(9, 1) == 0
    expect_numbered_keys(edit settings, [1, 9])
  }

  expect writes(chip) == before
}

test "a full chip gets its room back" with Flash = chip_after(numbered(1, 32)) {
  var settings = Settings.open()
  expect settings.remove_range(30, 40) == 3 and settings.used_size() == 464
  for key in u16(33)..=35 { settings.save(key, :int(key)) }
  expect settings.save(36, :int(36)) fails Refusal.full
}

test "a value that reads as damaged is removed" with Flash = chip_after(numbered(1, 3)) {
  var settings = Settings.open()
  Flash.flip_bits(48, 0x01)
  expect settings.get_int(2) fails Unreadable.damaged_value
  expect settings.remove_range(2, 3) == 2
  expect_numbered_keys(edit settings, [1])
}

test "a key that's saved again outlasts the removal" {
  with Flash = chip_after([(5, 1), (5, 2), (5, 3), (6, 6)]) {
    var settings = Settings.open()
    expect settings.remove_range(0, 65_535) == 2
    settings.save(5, :int(9))
    for (key, value) in counted(1, 50) { settings.save(key, :int(value)) }
    settings = Settings.open()
    expect settings.get_int(0) == 50 and settings.get_int(5) == 9 and settings.get_int(6) is none
    expect settings.used_size() == 32
  }
}

test "a format is noticed, even for a range that's empty" {
  var chip = chip_after(numbered(1, 1))
  var earlier = with Flash = edit chip { Settings.open() }
  var settings = with Flash = edit chip { Settings.format() }
  with Flash = edit chip { settings.save(1, :int(2)) }
  before = writes(chip)
  with Flash = edit chip {
    expect earlier.remove_range(0, 9) fails Unusable.reformatted
    expect earlier.remove_range(50, 60) fails Unusable.reformatted
    expect earlier.remove_range(9, 1) fails Unusable.reformatted
    expect settings.get_int(1) == 2
  }

  expect writes(chip) == before
}

test "the smallest group size will do, on a chip that's full to the last byte" {
  with Flash = Chip.new(each(2, 3), 24 + 12 * 9) {
    var settings = Settings.format(max_group_size: 9)
    count = settings.capacity() / 9
    for key in 0..count { settings.save(u16(key), :flag(true)) }
    settings.save(0, :flag(false))
    expect settings.used_size() == settings.capacity()
    expect settings.remove_range(1, 65_535) == count - 1
    settings = Settings.open(max_group_size: 9)
    expect settings.get_flag(0) == false and settings.used_size() == 9
  }
}

test "the reads don't depend on how many unset keys the range covers" {
  chip = chip_after(numbered(100, 120))
  var reads = List<Int>()
  for (first, last) in [(u16(100), u16(120)), (u16(0), u16(65_535))] {
    with Flash = copy chip {
      var settings = Settings.open()
      expect settings.remove_range(first, last) == 21
      reads.push(Flash.usage.reads)
    }
  }

  expect reads[0] == reads[1]
}

test "the places of the other settings are still remembered" {
  with Flash = chip_after(numbered(100, 120) + numbered(0, 9)) {
    var settings = Settings.open()
    expect settings.remove_range(100, 65_535) == 21
    before = Flash.usage.reads
    for key in u16(0)..=9 { expect settings.get_int(key) == Int(key) }
    expect Flash.usage.reads == before + 10 * 2
  }
}

test "a damaged header is reported before anything is removed" {
  with Flash = chip_after(numbered(1, 20)) {
    var settings = Settings.open()
    Flash.flip_bits(25, 0x01)
    before = copy Flash.bytes
    expect settings.remove_range(20, 20) fails Unusable.damaged
    expect settings.remove_range(9, 1) == 0 and Flash.bytes == before
  }
}

test "startup finishes a removal that was committed, and ignores one that wasn't" {
  with Flash = chip_after(numbered(1, 6)) {
    var settings = Settings.open()

    // The record, the commit, three settings and the last mark take a write each.
    operations = each(0..6)
    Flash.cut_power_after(operations, :nothing)
    expect settings.remove_range(2, 4) fails ChipFailed {}
    Flash.restore_power()
    if each(false, true) { settings = Settings.open() }
    kept: List<u16> = if operations < 2 { [1, 2, 3, 4, 5, 6] } else { [1, 5, 6] }
    expect_numbered_keys(edit settings, kept)
  }
}

// Settings 1 to 3 are at 24, 40 and 56, and the removal of 1 and 2 is at 72. The power is cut after
// this many of its five writes.
fn chip_after_removal(operations: Size = 5) -> Chip {
  var chip = chip_after(numbered(1, 3))
  chip.cut_power_after(operations, :nothing)
  with Flash = edit chip {
    var settings = Settings.open()
    count: Size? = settings.remove_range(1, 2) catch ChipFailed {} { none }
    expect if operations < 5 { count is none } else { count == 2 }
  }

  chip.restore_power()
  chip
}

test "no flipped bit brings back a range, once its removal is committed" {
  set_time_limit(120s)
  healthy = chip_after_removal(each(2..=5))
  bit = each(0..8)
  for address in 0..1024 {
    with Flash = copy healthy {
      Flash.flip_bits(address, u8(1) << bit)
      var settings = Settings.repair()
      expect settings.get_int(1) is none and settings.get_int(2) is none
      if 64 <= address < 72 {
        expect settings.get_int(3) fails Unreadable.damaged_value
      } else {
        expect settings.get_int(3) == 3
      }
    }
  }
}

test "a status that flips to committed doesn't make startup remove what's been saved since" {
  with Flash = chip_after_removal() {
    var settings = Settings.open()
    settings.save(2, :int(2))
    Flash.flip_bits(each(56, 72, 80), each(0x08, 0x10))
    settings = Settings.open()
    expect_numbered_keys(edit settings, [2, 3])
  }
}

test "a removal still counts once startup has retired it for its first key" {
  var chip = chip_after_removal()
  chip.cut_power_after(2, :nothing)  // The second write is the commit.
  with Flash = edit chip {
    var settings = Settings.open()
    expect settings.save(1, :int(7)) fails ChipFailed {}
    Flash.restore_power()
    expect settings.get_int(1) == 7 and Flash.bytes[72] == 0x80
  }

  chip.flip_bits(each(40, 72), u8(1) << each(0, 6, 7))
  with Flash = edit chip {
    var settings = Settings.repair()
    expect settings.get_int(1) == 7 and settings.get_int(2) is none and settings.get_int(3) == 3
  }
}

test "a range stays removed if its record is wiped out, and the rest is kept" {
  var chip = chip_after_removal()
  fill(edit chip, 72, 80, 0)
  chip.flip_bits(40, each(0x00, 0x40))
  expect_needs_consent(chip)
  expect_repairs_keep(chip, allow_loss: true, kept: [(3, 3)])
}

test "damage to the status of a removal that never counted doesn't remove anything" {
  var chip = chip_after_removal(operations: 1)
  fill(edit chip, 72, 73, each(0x00, 0x81, 0x60, 0xe1, 0xc0))
  expect_needs_consent(chip)
  expect_repairs_keep(chip, allow_loss: true, kept: numbered(1, 3))
}

// This is README.md's limit.
test "a removed value stays among the chip's bytes until its sector is erased" {
  with Flash = chip_after(counted(0, 0)) {
    var settings = Settings.open()
    settings.save(102, :text("hunter2"))
    expect settings.remove_range(100, 65_535) == 1
    for n in 1..=54 { settings.save(0, :int(n)) }
    expect settings.get_int(102) is none and Flash.bytes.contains("hunter2")
    settings.save(0, :int(55))
    expect not Flash.bytes.contains("hunter2")
  }
}
