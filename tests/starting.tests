// What README.md's `start_up` makes of a damaged chip.

import flashsettings { Refusal, Settings, Unreadable, Unusable }
import flashsettings/flash { Flash }
import flashsettings/simulated { Chip }
import ./helpers/calls { numbers_at_start_up, start_up, writes }
import ./helpers/chips { chip_after, chip_with_abandoned_group, counted, numbered }
import ./helpers/damage { fill, flip_low_bits }
import ./helpers/repairs { expect_needs_consent, expect_repairs_keep, repair_endings }

test "a save that meets damage in the oldest sector doesn't cost the settings in the others" {
  var chip = chip_after(counted(1, 15) + numbered(1, 10))
  var settings = with Flash = edit chip { Settings.open() }
  if each(false, true) { fill(edit chip, 0, 32, 0) } else { flip_low_bits(edit chip, [5, 6, 25]) }
  with Flash = edit chip {
    for n in 16..=32 { settings.save(0, :int(n)) }
    expect settings.save(0, :int(33)) fails Unusable.damaged
  }

  expect numbers_at_start_up(edit chip).0 == counted(32, 32) + numbered(1, 10)
}

test "a chip that has used only its first sector doesn't pass for a new one" {
  var chip = chip_after(numbered(1, 24), sector_bytes: 4096)
  is_zeroed = each(false, true)
  if is_zeroed { fill(edit chip, 20, 28, 0) } else { flip_low_bits(edit chip, [5, 25]) }
  with Flash = edit chip { expect Settings.open() fails Unusable.damaged }
  expect numbers_at_start_up(edit chip)
    == if is_zeroed { ([], true) } else { (numbered(1, 24), false) }
}

test "a garbled header doesn't pass for a group size that's too small" {
  var chip = chip_after(numbered(1, 24), sector_bytes: 4096)
  chip.flip_bits(395, 0x1c)
  chip.flip_bits(396, 0x04)
  with Flash = edit chip { expect Settings.open() fails Unusable.damaged }
  expect_needs_consent(chip)
  expect numbers_at_start_up(edit chip) == (numbered(1, 23), true)
  with Flash = edit chip {
    var settings = Settings.open()
    settings.save(24, :int(99))
    settings = Settings.open()
    expect settings.get_int(24) == 99
  }
}

test "a group size is refused just if it's too small for an undamaged setting" {
  var chip = chip_after([], sector_bytes: 4096), buffer = [u8(0); 100]
  var settings = with Flash = edit chip { Settings.open() }
  has_damaged_value = each(false, true)
  with Flash = edit chip {
    if has_damaged_value { settings.save(2, :bytes([2; 200])) }
    settings.save(1, :bytes([1; 100]))
  }

  if has_damaged_value { chip.flip_bits(40, 0x01) }
  before = writes(chip)
  with Flash = edit chip {
    expect Settings.open(107) fails Refusal.bad_max_group_size
    expect Settings.repair(107, each(false, true)) fails Refusal.bad_max_group_size
    if has_damaged_value { expect Settings.repair(108) fails Unusable.damaged }
  }

  expect writes(chip) == before
  with Flash = edit chip {
    if has_damaged_value { _ = Settings.repair(108, allow_loss: true) }
    settings = Settings.open(108)
    expect settings.get_bytes(1, edit buffer) == 100 and buffer == [1; 100]
    expect settings.used_size() == 108
  }
}

test "a replaced value that's live again doesn't stop a full chip from starting" {
  var chip = chip_after([(u16(1), 0)] + numbered(1, 32))
  chip.flip_bits(24, 0x60)
  with Flash = edit chip { expect Settings.open() fails Unusable.damaged }
  expect_repairs_keep(chip, allow_loss: false, kept: numbered(1, 32))
}

test "damaged values are given up from the oldest until the rest fit, wherever the power fails" {
  set_time_limit(120s)
  var damaged = chip_after(numbered(1, 32))
  flip_low_bits(edit damaged, [32, 512 + 32])  // These are the values of 1 and 29.

  // A group size of 62 leaves room for 31 numbers, and one of 73 for only 29.
  with Flash = edit damaged {
    expect Settings.repair(62) fails Unusable.damaged
    expect Settings.open(73) fails Refusal.full
  }

  for chip in repair_endings(damaged, allow_loss: true, group_size: 62) {
    with Flash = copy chip {
      var settings = Settings.repair(62, allow_loss: true)
      expect settings.get_int(1) is none and settings.used_size() == 31 * 16
      expect settings.get_int(29) fails Unreadable.damaged_value
    }
  }
}

// It holds 3 to 34, and has room for no more. The group that never counted is at 88, behind 6.
fn full_chip_with_abandoned_group() -> Chip {
  var chip = chip_with_abandoned_group(numbered(3, 6))
  with Flash = edit chip {
    var settings = Settings.open()
    for (key, value) in numbered(7, 34) { settings.save(key, :int(value)) }
  }

  chip
}

test "damage that brings back a group that never counted doesn't stop a full chip from starting" {
  var chip = full_chip_with_abandoned_group()
  fill(edit chip, 88, 89, each(0xe1, 0x60, 0xc0))
  expect_needs_consent(chip)
  expect numbers_at_start_up(edit chip) == (numbered(3, 32), true)
}

test "nor does a garbled header that leads into such a group" {
  var chip = full_chip_with_abandoned_group()

  // The record of 6 now reaches the group's second, and one of these checks fits that.
  fill(edit chip, 75, 76, 24)
  fill(edit chip, 76, 77, 0x50)
  fill(edit chip, 79, 80, u8(each(0..256)))
  expect numbers_at_start_up(edit chip) == (numbered(3, 5) + numbered(7, 32), true)
}

// This is README.md's limit. The same bytes could have been saved with a smaller group size.
test "a full chip is refused if such a group gets just the status of one that counted" {
  var chip = full_chip_with_abandoned_group()
  fill(edit chip, 88, 89, 0xe0)
  with Flash = edit chip {
    expect start_up() fails Refusal.full
    expect start_up(16).0.max_group_size() == 16
  }
}

// This is README.md's limit.
test "a chip whose new geometry hides its header is emptied, with a warning" {
  var before = chip_after([], sector_bytes: 4096), chip = Chip.new(2, 8192)
  with Flash = edit before {
    var settings = Settings.format()
    settings.save(1, :int(1))
  }

  with Flash = edit chip {
    for sector in 0..2 { Flash.program(sector, 0, before.bytes.chunk(sector, 8192)) }
    expect Settings.open() fails Unusable.damaged
    (started, has_warned) = start_up()
    var settings = started
    expect has_warned and settings.used_size() == 0
    settings.save(1, :int(2))
    settings = Settings.open()
    expect settings.get_int(1) == 2
  }
}
