// New firmware may open a chip with another `max_group_size` than its settings were saved with.

import flashsettings { Refusal, Settings, Unreadable, Unusable }
import random
import flashsettings/flash { ChipFailed, Flash }
import flashsettings/simulated { Chip, Tear }
import ./helpers/calls { contents_at_startup, load_all, save, writes }
import ./helpers/chips { chip_after, numbered }
import ./helpers/damage { flip_low_bits }
import ./helpers/model { Edit, Model, random_edits, size_of }
import ./helpers/repairs { repair_endings }

const sector_size = 160
const first_group_size = 60

// Returns a chip that has replaced and removed values, and groups that were never committed or
// haven't been applied yet.
fn chip_with_history(sector_count: Int, edit rng: random.Rng) -> Chip {
  var chip = Chip.new(sector_count, sector_size, rng.below(1000))
  var settings = with Flash = edit chip { Settings.format(first_group_size) }
  for _ in 0..rng.below(30) {
    chip.cut_power_after(rng.below(12), rng.choice(Tear.all) else panic("there are tears"))
    with Flash = edit chip {
      _ = save(edit settings, random_edits(edit rng)) catch ChipFailed {} {}
    }

    chip.restore_power()
  }

  chip
}

// Saves each setting unchanged, removes it, and saves it again.
fn expect_nothing_stranded(edit settings: Settings, model: Model) {
  for key, value in model.contents {
    for one in [Edit { key, value }, Edit { key, value: none }, Edit { key, value }] {
      expect save(edit settings, [one]) is none
    }
  }

  expect load_all(edit settings) == model.contents
}

test "a chip opens with just the group sizes that strand no setting" (seed: Int) {
  var rng = random.new(seed)
  sector_count = 2 + rng.below(3)
  saved = chip_with_history(sector_count, edit rng)
  var restarted = copy saved
  contents = contents_at_startup(edit restarted, first_group_size)

  // A group has to hold a flag, even if no setting is as large as one.
  least = max(9, contents.values().map(value => size_of(value)).max() else 0)
  for size in [least - 1, least, 9 + rng.below(sector_size - 24 - 9)] {
    var chip = copy saved
    model = Model { ..Model.new(sector_count, sector_size, size), contents }
    with Flash = edit chip {
      if size < least {
        expect Settings.open(size) fails Refusal.bad_max_group_size
      } else if model.used_size() > model.capacity {
        expect Settings.open(size) fails Refusal.full
      } else {
        var settings = Settings.open(size)
        expect_nothing_stranded(edit settings, model)
      }
    }

    expect contents_at_startup(edit chip, first_group_size) == contents
  }
}

test "a repair refuses a group size that won't do, before it writes" {
  (count, size, refusal) = each(
    (1, 15, Refusal.bad_max_group_size),
    (1, 232, Refusal.bad_max_group_size),
    (32, 62, Refusal.full),
  )
  var chip = chip_after(numbered(1, count))
  chip.flip_bits(25, 0x01)
  before = writes(chip)
  with Flash = edit chip {
    _ = Settings.repair(size, each(false, true)) catch Refusal(given) { expect given == refusal }
  }

  expect writes(chip) == before
  with Flash = edit chip {
    var settings = Settings.repair(16)
    expect settings.get_int(1) == 1
  }
}

test "a group size is refused just if it's too small for an undamaged setting" {
  var chip = chip_after([], sector_bytes: 4096), buffer = [u8(0); 100]
  var settings = with Flash = edit chip { Settings.open() }
  has_damaged_value = each(false, true)
  with Flash = edit chip {
    if has_damaged_value { settings.save(2, :bytes([2; 200])) }
    settings.save(1, :bytes([1; 100]))
  }

  if has_damaged_value { chip.flip_bits(40, 0x01) }
  before = writes(chip)
  with Flash = edit chip {
    expect Settings.open(107) fails Refusal.bad_max_group_size
    expect Settings.repair(107, each(false, true)) fails Refusal.bad_max_group_size
    if has_damaged_value { expect Settings.repair(108) fails Unusable.damaged }
  }

  expect writes(chip) == before
  with Flash = edit chip {
    if has_damaged_value { _ = Settings.repair(108, allow_loss: true) }
    settings = Settings.open(108)
    expect settings.get_bytes(1, edit buffer) == 100 and buffer == [1; 100]
    expect settings.used_size() == 108
  }
}

test "damaged values are given up from the oldest until the rest fit, wherever the power fails" {
  set_time_limit(120s)
  var damaged = chip_after(numbered(1, 32))
  flip_low_bits(edit damaged, [32, 512 + 32])  // These are the values of 1 and 29.

  // A group size of 62 leaves room for 31 numbers, and one of 73 for only 29.
  with Flash = edit damaged {
    expect Settings.repair(62) fails Unusable.damaged
    expect Settings.open(73) fails Refusal.full
  }

  for chip in repair_endings(damaged, allow_loss: true, group_size: 62) {
    with Flash = copy chip {
      var settings = Settings.repair(62, allow_loss: true)
      expect settings.get_int(1) is none and settings.used_size() == 31 * 16
      expect settings.get_int(29) fails Unreadable.damaged_value
    }
  }
}
