// New firmware may open a chip with another `max_group_size` than its settings were saved with.

import flashsettings { Refusal, Settings }
import random
import flashsettings/flash { ChipFailed, Flash }
import flashsettings/simulated { Chip, Tear }
import ./helpers/calls { contents_at_startup, load_all, save }
import ./helpers/model { Edit, Model, random_edits, size_of }

const sector_size = 160
const first_group_size = 60

// Returns a chip that has replaced and removed values, and groups that were never committed or
// haven't been applied yet.
fn chip_with_history(sector_count: Int, edit rng: random.Rng) -> Chip {
  var chip = Chip.new(sector_count, sector_size, rng.below(1000))
  var settings = with Flash = edit chip { Settings.format(first_group_size) }
  for _ in 0..rng.below(30) {
    chip.cut_power_after(rng.below(12), rng.choice(Tear.all) else panic("there are tears"))
    with Flash = edit chip {
      _ = save(edit settings, random_edits(edit rng)) catch ChipFailed {} {}
    }

    chip.restore_power()
  }

  chip
}

// Saves each setting unchanged, removes it, and saves it again.
fn expect_nothing_stranded(edit settings: Settings, model: Model) {
  for key, value in model.contents {
    for one in [Edit { key, value }, Edit { key, value: none }, Edit { key, value }] {
      expect save(edit settings, [one]) is none
    }
  }

  expect load_all(edit settings) == model.contents
}

test "a chip opens with just the group sizes that strand no setting" (seed: Int) {
  var rng = random.new(seed)
  sector_count = 2 + rng.below(3)
  saved = chip_with_history(sector_count, edit rng)
  var restarted = copy saved
  contents = contents_at_startup(edit restarted, first_group_size)

  // A group has to hold a flag, even if no setting is as large as one.
  least = max(9, contents.values().map(value => size_of(value)).max() else 0)
  for size in [least - 1, least, 9 + rng.below(sector_size - 24 - 9)] {
    var chip = copy saved
    model = Model { ..Model.new(sector_count, sector_size, size), contents }
    with Flash = edit chip {
      if size < least {
        expect Settings.open(size) fails Refusal.bad_max_group_size
      } else if model.used_size() > model.capacity {
        expect Settings.open(size) fails Refusal.full
      } else {
        var settings = Settings.open(size)
        expect_nothing_stranded(edit settings, model)
      }
    }

    expect contents_at_startup(edit chip, first_group_size) == contents
  }
}
