// Whether a chip counts as new or as damaged, and what README.md's `start_up` makes of it.

import codec
import flashsettings { Refusal, Settings, Unusable }
import random
import flashsettings/flash { Flash }
import flashsettings/simulated { Chip }
import ./helpers/calls { numbers_at_start_up, save, start_up }
import ./helpers/chips {
  chip_after, chip_with_abandoned_group, counted, max_group_size, numbered, older_sectors,
  sector_size,
}
import ./helpers/damage { damage_sector, fill, flip_low_bits, garble_record, may_overfill }
import ./helpers/histories { random_history }
import ./helpers/model { Edit }
import ./helpers/repairs { expect_needs_consent, expect_repairs_keep }

test "a chip that holds something else is unformatted" {
  var rng = random.new(1)
  with Flash = Chip.new(3, sector_size) {
    is_zeroed = each(false, true)
    for sector in 0..3 {
      Flash.program(sector, 0, rng.bytes(sector_size).map(byte => if is_zeroed { 0 } else { byte }))
    }

    expect Settings.open() fails Unusable.unformatted
  }
}

test "a chip that holds a table of numbers is unformatted" with Flash = Chip.new(3, sector_size) {
  for n in 0..8 { Flash.program(1, n * 8, u64(n * 80).le_bytes()) }
  expect Settings.open() fails Unusable.unformatted
}

test "a chip in an older format is refused, and left as it is" with Flash = Chip.new(2, 128) {
  (header, records) = each(older_sectors)
  Flash.program(0, 0, try codec.from_hex(header + records))
  expect Settings.open() fails Unusable.damaged
  expect Flash.program.calls.size == 1 and Flash.erase never called

  var settings = Settings.format()
  settings.save(1, :int(3))
  settings = Settings.open()
  expect settings.get_int(1) == 3
}

test "a save that meets damage in the oldest sector doesn't cost the settings in the others" {
  var chip = chip_after(counted(1, 15) + numbered(1, 10))
  var settings = with Flash = edit chip { Settings.open() }
  if each(false, true) { fill(edit chip, 0, 32, 0) } else { flip_low_bits(edit chip, [5, 6, 25]) }
  with Flash = edit chip {
    for n in 16..=32 { settings.save(0, :int(n)) }
    expect settings.save(0, :int(33)) fails Unusable.damaged
  }

  expect numbers_at_start_up(edit chip).0 == counted(32, 32) + numbered(1, 10)
}

test "a chip that has used only its first sector doesn't pass for a new one" {
  var chip = chip_after(numbered(1, 24), sector_bytes: 4096)
  is_zeroed = each(false, true)
  if is_zeroed { fill(edit chip, 20, 28, 0) } else { flip_low_bits(edit chip, [5, 25]) }
  with Flash = edit chip { expect Settings.open() fails Unusable.damaged }
  expect numbers_at_start_up(edit chip)
    == if is_zeroed { ([], true) } else { (numbered(1, 24), false) }
}

test "a garbled header doesn't pass for a group size that's too small" {
  var chip = chip_after(numbered(1, 24), sector_bytes: 4096)
  chip.flip_bits(395, 0x1c)
  chip.flip_bits(396, 0x04)
  with Flash = edit chip { expect Settings.open() fails Unusable.damaged }
  expect_needs_consent(chip)
  expect numbers_at_start_up(edit chip) == (numbered(1, 23), true)
  with Flash = edit chip {
    var settings = Settings.open()
    settings.save(24, :int(99))
    settings = Settings.open()
    expect settings.get_int(24) == 99
  }
}

test "a replaced value that's live again doesn't stop a full chip from starting" {
  var chip = chip_after([(u16(1), 0)] + numbered(1, 32))
  chip.flip_bits(24, 0x60)
  with Flash = edit chip { expect Settings.open() fails Unusable.damaged }
  expect_repairs_keep(chip, allow_loss: false, kept: numbered(1, 32))
}

// It holds 3 to 34, and has room for no more. The group that never counted is at 88, behind 6.
fn full_chip_with_abandoned_group() -> Chip {
  var chip = chip_with_abandoned_group(numbered(3, 6))
  with Flash = edit chip {
    var settings = Settings.open()
    for (key, value) in numbered(7, 34) { settings.save(key, :int(value)) }
  }

  chip
}

test "damage that brings back a group that never counted doesn't stop a full chip from starting" {
  var chip = full_chip_with_abandoned_group()
  fill(edit chip, 88, 89, each(0xe1, 0x60, 0xc0))
  expect_needs_consent(chip)
  expect numbers_at_start_up(edit chip) == (numbered(3, 32), true)
}

test "a full chip starts, though a garbled header leads into a group that never counted" {
  var chip = full_chip_with_abandoned_group()

  // The record of 6 now reaches the group's second, and one of these checks fits that.
  fill(edit chip, 75, 76, 24)
  fill(edit chip, 76, 77, 0x50)
  fill(edit chip, 79, 80, u8(each(0..256)))
  expect numbers_at_start_up(edit chip) == (numbered(3, 5) + numbered(7, 32), true)
}

// This is README.md's limit. The same bytes could have been saved with a smaller group size.
test "a full chip is refused if a group that never counted gets just the status of one that did" {
  var chip = full_chip_with_abandoned_group()
  fill(edit chip, 88, 89, 0xe0)
  with Flash = edit chip {
    expect start_up() fails Refusal.full
    expect start_up(16).0.max_group_size() == 16
  }
}

// This is README.md's limit.
test "a chip whose new geometry hides its header is emptied, with a warning" {
  var before = chip_after([], sector_bytes: 4096), chip = Chip.new(2, 8192)
  with Flash = edit before {
    var settings = Settings.format()
    settings.save(1, :int(1))
  }

  with Flash = edit chip {
    for sector in 0..2 { Flash.program(sector, 0, before.bytes.chunk(sector, 8192)) }
    expect Settings.open() fails Unusable.damaged
    (started, has_warned) = start_up()
    var settings = started
    expect has_warned and settings.used_size() == 0
    settings.save(1, :int(2))
    settings = Settings.open()
    expect settings.get_int(1) == 2
  }
}

// Saves flags until there's no room for another, so that any damage that adds to the size shows.
fn top_up(edit chip: Chip) {
  with Flash = edit chip {
    var settings = Settings.open(max_group_size), key: u16 = 100
    while save(edit settings, [Edit { key, value: :flag(true) }]) is none { key += 1 }
  }
}

// Returns false if the chip is refused as full.
fn starts_and_saves(edit chip: Chip) -> Bool {
  with Flash = edit chip {
    var settings = start_up(max_group_size).0 catch Refusal.full { return false }
    _ = settings.remove_range(0, 0xffff)
    settings.save(0, :int(1))
    settings = Settings.open(max_group_size)
    expect settings.get_int(0) == 1
  }

  true
}

test "damage never keeps a chip from starting with the group size that it's always had" {
  set_time_limit(120s)
  var rng = random.new(each(0..300))
  var healthy = random_history(true, rng.chance(0.5), edit rng).chip
  if rng.chance(0.7) { top_up(edit healthy) }
  for _ in 0..20 {
    var chip = copy healthy
    sectors = List.filled_by(1 + rng.below(2), _ => rng.below(chip.erase_counts.size))
    for sector in sectors {
      if rng.chance(0.8) {
        garble_record(edit chip, sector, edit rng)
      } else {
        damage_sector(edit chip, sector, edit rng)
      }
    }

    is_beyond_limit = sectors.any(sector => may_overfill(healthy, chip, sector, sectors.size > 1))
    expect starts_and_saves(edit chip) or is_beyond_limit
  }
}
