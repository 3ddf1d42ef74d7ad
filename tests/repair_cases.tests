// Repairs of chips that are damaged in one chosen way. Most have four sectors of 256 bytes.

import codec
import flashsettings { Refusal, Settings, Unreadable, Unusable }
import flashsettings/flash { ChipFailed, Flash }
import flashsettings/simulated { Chip, Tear }
import ./helpers/calls { writes }
import ./helpers/chips { chip_after, chip_with_abandoned_group, counted, numbered, older_sectors }
import ./helpers/damage { fill }
import ./helpers/repairs { expect_needs_consent, expect_repairs_keep, repair_endings }

test "no flipped bit loses a setting" {
  set_time_limit(120s)
  healthy = chip_after(numbered(1, 2) + counted(1, 50), removed: 1)
  bit = each(0..8)
  var damaged_values = 0
  for address in 0..1024 {
    var chip = copy healthy
    chip.flip_bits(address, u8(1) << bit)
    with Flash = edit chip {
      var settings = Settings.repair()
      for _ in 0..2 {
        expect settings.get_int(1) is none and settings.used_size() == 32
        for (key, value) in [(u16(0), 50), (u16(2), 2)] {
          found = settings.get_int(key) catch Unreadable.damaged_value {
            expect healthy.bytes.load_le64(address - address % 8) == u64(value)
            damaged_values += 1
            continue
          }

          expect found == value
        }

        settings = Settings.open()
      }

      for n in 51..=100 { settings.save(0, :int(n)) }
    }
  }

  expect damaged_values == 2 * 16
}

test "a sound chip, a blank one and one of another geometry are left as they are" {
  allow_loss = each(false, true)
  var chip = chip_after(numbered(1, 1))
  before = writes(chip)
  with Flash = edit chip {
    var settings = Settings.repair(allow_loss: allow_loss)
    expect settings.get_int(1) == 1
  }

  expect writes(chip) == before

  var other = Chip.new(2, 512)
  with Flash = edit other {
    expect Settings.repair(allow_loss: allow_loss) fails Unusable.unformatted
    Flash.program(0, 0, chip.bytes[..512])
    expect Settings.repair(allow_loss: allow_loss) fails Unusable.wrong_geometry
  }

  expect writes(other) == 1
}

test "a full chip is repaired, wherever the power fails" {
  set_time_limit(120s)
  var damaged = chip_after(numbered(1, 32))
  damaged.flip_bits(537, 0x01)
  for chip in repair_endings(damaged, allow_loss: false) {
    with Flash = copy chip {
      {
        var opened = Settings.open()
        for (key, value) in numbered(1, 32) { expect opened.get_int(key) == value }
      } catch Unusable.damaged {}

      var settings = Settings.repair()
      for (key, value) in numbered(1, 32) { expect settings.get_int(key) == value }
      expect settings.used_size() == 512 and settings.capacity() == 522
      expect settings.save(33, :int(33)) fails Refusal.full
      settings.save(1, :int(7))
    }
  }
}

test "an interrupted group is old or new after a flipped bit is repaired" {
  set_time_limit(120s)
  var cut = chip_after([])
  var earlier = with Flash = edit cut { Settings.open() }
  with Flash = edit cut { earlier.save_group([:set(1, :int(1)), :set(2, :int(1))]) }
  cut.cut_power_after(each(0..5), each(Tear.all))
  with Flash = edit cut {
    expect earlier.save_group([:set(1, :int(2)), :set(2, :int(2))]) fails ChipFailed {}
  }

  cut.restore_power()
  for bit in 0..8 * 128 {
    var chip = copy cut
    chip.flip_bits(bit / 8, u8(1) << (bit % 8))
    with Flash = edit chip {
      var settings = Settings.repair(), values = List<Int?>()
      for key in u16(1)..=2 {
        values.push(settings.get_int(key) catch Unreadable.damaged_value {
          expect (bit / 64) % 4 == 2 * (Int(key) - 1)
          if bit / 8 < 56 { 1 } else { 2 }
        })
      }

      expect values is [some(1), some(1)] | [some(2), some(2)]
      settings.remove(1)
      settings.remove(2)
      settings = Settings.open()
      expect settings.get_int(1) is none and settings.get_int(2) is none
    }
  }
}

test "a header that's been wiped out costs only the settings from there to its sector's end" {
  var chip = chip_after(numbered(1, 3) + counted(1, 20))
  fill(edit chip, 40, 48, 0)
  expect_needs_consent(chip)
  with Flash = edit chip {
    var settings = Settings.repair(allow_loss: true)
    for _ in 0..2 {
      expect settings.get_int(0) == 20 and settings.get_int(1) == 1
      expect settings.get_int(2) is none and settings.get_int(3) is none
      settings = Settings.open()
    }
  }
}

test "a value that looks like a record isn't taken for one" {
  lookalike = copy chip_after(numbered(9, 9)).bytes[24..40]
  var chip = chip_after(numbered(1, 1))
  with Flash = edit chip {
    var settings = Settings.open()
    settings.save(2, :bytes(lookalike))
  }

  fill(edit chip, 40, 48, 0)
  with Flash = edit chip {
    var settings = Settings.repair(allow_loss: true)
    expect settings.get_int(1) == 1 and settings.get_int(2) is none and settings.get_int(9) is none
  }
}

test "losing the newest sector doesn't bring back what the spare holds" {
  var chip = chip_after(numbered(1, 1) + counted(1, 20) + numbered(2, 2) + counted(21, 45), 1)
  fill(edit chip, 768, 1024, each(0, 0xff))
  expect_needs_consent(chip)
  expect_repairs_keep(chip, allow_loss: true, kept: numbered(2, 2))
}

test "a chip with no header left is emptied, and never passes for a new one" {
  var chip = chip_after(numbered(1, 2))
  fill(edit chip, 0, 24, 0)
  expect_needs_consent(chip)
  expect_repairs_keep(chip, allow_loss: true, kept: [])
}

test "nothing is kept of an older format" {
  (header, records) = each(older_sectors)
  var chip = Chip.new(2, 128)
  with Flash = edit chip { Flash.program(0, 0, try codec.from_hex(header + records)) }
  expect_needs_consent(chip)
  expect_repairs_keep(chip, allow_loss: true, kept: [])
}

test "a flipped bit doesn't get a chip of another geometry erased" {
  var other = chip_after(numbered(1, 2)), chip = Chip.new(2, 512)
  other.flip_bits(each(1..24), 0x04)
  with Flash = edit chip {
    Flash.program(0, 0, other.bytes[..512])
    expect Settings.repair(allow_loss: true) fails Unusable.wrong_geometry
  }

  expect writes(chip) == 1
}

test "a cut repair of two sectors doesn't pass for a new chip, even if the head has no record" {
  var chip = Chip.new(2, 128)
  var settings = with Flash = edit chip { Settings.format() }
  with Flash = edit chip {
    for n in 0..6 { settings.save(1, :int(n)) }
    settings.remove(1)
  }

  chip.cut_power_after(4, :nothing)  // The turn takes four operations.
  with Flash = edit chip { expect settings.save(1, :int(1)) fails ChipFailed {} }
  chip.restore_power()
  chip.flip_bits(128 + 12, 0x01)
  expect_repairs_keep(chip, allow_loss: false, kept: [])
}

test "an old value whose status has flipped to committed doesn't outlive a cut repair" {
  var chip = chip_after(numbered(1, 1))
  var settings = with Flash = edit chip { Settings.open() }
  chip.cut_power_after(2, :nothing)  // The second write is the commit.
  with Flash = edit chip { expect settings.save(1, :int(2)) fails ChipFailed {} }
  chip.restore_power()
  chip.flip_bits(24, each(0x08, 0x10))
  expect_repairs_keep(chip, allow_loss: false, kept: [(1, 2)])
}

test "records that have been blanked are missed, if they had replaced others" {
  var chip = chip_after(numbered(1, 2) + counted(1, 2))
  chip.flip_bits(25, 0x01)
  fill(edit chip, 72, 88, 0xff)
  expect_needs_consent(chip)
  expect_repairs_keep(chip, allow_loss: true, kept: numbered(1, 2))
}

test "damage to the status of a group that never counted doesn't bring it to life" {
  var chip = chip_with_abandoned_group(numbered(0, 1))
  is_saved_again = each(false, true)
  if is_saved_again {
    with Flash = edit chip {
      var settings = Settings.open()
      settings.save(0, :int(5))
    }
  }

  // Each of these is one flipped bit away from applied or retired.
  fill(edit chip, 56, 57, each(0x00, 0x81, 0x60, 0xe1, 0xc0))
  expect_needs_consent(chip)
  expect_repairs_keep(chip, allow_loss: true, kept: [
    (0, if is_saved_again { 5 } else { 0 }),
    (1, 1),
  ])
}

test "a zeroed status doesn't bring to life a group of new settings that never counted" {
  var chip = chip_with_abandoned_group([])
  fill(edit chip, 24, 25, 0)
  expect_needs_consent(chip)
  expect_repairs_keep(chip, allow_loss: true, kept: [])
}

// This is README.md's limit, and why a repair can't do better.
test "a group that never counted can be damaged into one that did, with a flipped bit" {
  var abandoned = chip_with_abandoned_group([]), counted_group = chip_after([])
  with Flash = edit abandoned {
    var settings = Settings.open()
    settings.save(0, :int(5))
  }

  with Flash = edit counted_group {
    var settings = Settings.open()
    settings.save_group([:set(0, :int(7)), :set(1, :int(7)), :set(2, :int(7))])
    Flash.program(0, 255, [0x7f])  // This sends the next save to the next sector.
    settings = Settings.open()
    settings.save(0, :int(5))
  }

  fill(edit abandoned, 24, 25, 0)
  counted_group.flip_bits(24, 0x80)
  expect abandoned.bytes[..255] == counted_group.bytes[..255]
  expect abandoned.bytes[256..] == counted_group.bytes[256..]
}

test "a zeroed status inside a committed group costs the same, wherever the power fails" {
  var chip = chip_after([(0, 0)])
  var settings = with Flash = edit chip { Settings.open() }
  chip.cut_power_after(3, :nothing)  // The third write is the commit.
  with Flash = edit chip {
    expect settings.save_group([
      :set(0, :int(7)),
      :set(1, :int(7)),
      :set(2, :int(7)),
    ]) fails ChipFailed {}
  }

  chip.restore_power()
  fill(edit chip, 56, 57, 0)
  expect_needs_consent(chip)
  expect_repairs_keep(chip, allow_loss: true, kept: [(0, 0)])
}

test "a damaged size that passes its header's check doesn't get a repair refused" {
  var chip = chip_after(numbered(1, 1))
  with Flash = edit chip {
    var settings = Settings.open()
    settings.save(2, :bytes([0; 8]))
    for n in 1..=20 { settings.save(0, :int(n)) }
  }

  // Setting 2 now takes up 72 bytes, and one of these checks fits that.
  fill(edit chip, 43, 44, 64)
  fill(edit chip, 47, 48, u8(each(0..256)))
  with Flash = edit chip {
    var settings = Settings.repair(allow_loss: true)
    expect settings.get_int(0) == 20 and settings.get_int(1) == 1
  }
}

test "a repair ends the same after a cut, with a damaged header beyond a lost one" {
  var chip = Chip.new(5, 256)
  with Flash = edit chip {
    var settings = Settings.format()
    for (key, value) in numbered(1, 1) + counted(1, 45) { settings.save(key, :int(value)) }
  }

  fill(edit chip, 256, 512, 0)
  chip.flip_bits(512 + 20, 0xff)
  fill(edit chip, 768, 1024, 0)
  expect_needs_consent(chip)
  expect_repairs_keep(chip, allow_loss: true, kept: [])
}

test "a damaged value outlasts the repair of a header, until it's saved again" {
  with Flash = chip_after(numbered(1, 3)) {
    for address in [48, 57] { Flash.flip_bits(address, 0x01) }
    expect Settings.open() fails Unusable.damaged
    var settings = Settings.repair()
    expect settings.get_int(1) == 1 and settings.get_int(3) == 3 and settings.used_size() == 48
    expect settings.get_int(2) fails Unreadable.damaged_value
    settings.save(2, :int(2))
    settings = Settings.open()
    for (key, value) in numbered(1, 3) { expect settings.get_int(key) == value }
  }
}
