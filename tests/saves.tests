// Saves and removals with the power on, against the model.

import flashsettings { Settings }
import random
import flashsettings/flash { Flash }
import flashsettings/simulated { Chip }
import ./helpers/calls { load_all, save, writes }
import ./helpers/model { Model, random_group }

test "the settings agree with a Map, and write only when it changes" (seed: Int) {
  has_ranges = each(false, true)
  var rng = random.new(seed)
  sector_count = 2 + rng.below(4)
  sector_size = 128 + rng.below(100)
  max_group_size = 30 + rng.below(50)
  var chip = Chip.new(sector_count, sector_size)
  var model = Model.new(sector_count, sector_size, max_group_size)
  var settings = with Flash = edit chip { Settings.format(max_group_size) }
  for _ in 0..100 {
    edits = random_group(has_ranges, edit rng)
    contents_before = copy model.contents
    writes_before = writes(chip)
    with Flash = edit chip {
      if rng.chance(0.1) { settings = Settings.open(max_group_size) }
      refusal = model.save(edits)
      if edits[0].last_key is some(last) {
        expect settings.remove_range(edits[0].key, last)
          == contents_before.size - model.contents.size
      } else {
        expect save(edit settings, edits) == refusal
      }

      expect load_all(edit settings) == model.contents
      expect settings.used_size() == model.used_size()
    }

    expect (writes(chip) == writes_before) == (model.contents == contents_before)
  }
}
