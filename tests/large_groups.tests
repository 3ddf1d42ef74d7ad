// Power cuts in groups that have more changes than there are hints, so that a save forgets places
// as it goes, and startup needs several passes to finish one.

import flashsettings { Settings }
import random
import flashsettings/flash { ChipFailed, Flash }
import flashsettings/simulated { Chip, Tear }
import ./helpers/calls { contents_at_startup, start_and_save, writes }
import ./helpers/cuts { save_through_cut }
import ./helpers/model { Edit, Model, random_edits_of }

const sector_size = 2560
const max_group_size = 1200

// Multiples of 1 share a hint with one or two others, and multiples of 33 crowd into a few hints.
fn spread_keys(stride: Int) -> List<u16> { List.filled_by(80, n => u16(n * stride)) }

// It changes 70 keys. From one round to the next, some are added, some are removed and some stay
// the same, and the first is changed again at the end.
fn group_of_round(keys: [u16], round: Int) -> List<Edit> {
  edits = List.filled_by(70, n => {
    key = keys[(n + round * 5) % keys.size]
    if (n + round) % 7 == 0 { return Edit { key, value: none } }
    Edit { key, value: :int(if key % 5 == 0 { 0 } else { round }) }
  })

  edits + [Edit { key: edits[0].key, value: :flag(true) }]
}

test "a large group is entirely old or entirely new, wherever the power fails" {
  set_time_limit(120s)
  sector_count = each(2, 3)
  keys = spread_keys(each(1, 33))
  var rng = random.new(sector_count)
  var chip = Chip.new(sector_count, sector_size)
  var model = Model.new(sector_count, sector_size, max_group_size)
  with Flash = edit chip { _ = Settings.format(max_group_size) }

  // This goes on until a sector's values have been moved.
  var round = 0
  while chip.usage.erases < sector_count * 2 - 1 {
    round += 1
    edits = group_of_round(keys, round)
    old_contents = copy model.contents
    expect model.save(edits) is none
    before = copy chip
    start_and_save(edit chip, max_group_size, edits)

    var was_new = false
    for operations in 0..writes(chip) - writes(before) {
      var cut = copy before
      cut.cut_power_after(operations, try rng.choice(Tear.all))
      expect start_and_save(edit cut, max_group_size, edits) fails ChipFailed {}

      // Startup is cut short twice, unless it has little to do.
      for _ in 0..2 {
        cut.restore_power()
        cut.cut_power_after(rng.below(30), try rng.choice(Tear.all))
        with Flash = edit cut {
          _ = Settings.open(max_group_size) catch ChipFailed {} {}
        }
      }

      cut.restore_power()
      found = contents_at_startup(edit cut, max_group_size, keys)
      expect found == model.contents or (found == old_contents and not was_new)
      was_new = found == model.contents
      start_and_save(edit cut, max_group_size, edits)
      with Flash = edit cut {
        var settings = Settings.open(max_group_size)
        expect settings.used_size() == model.used_size()
      }
    }

    expect was_new
  }
}

test "cuts that pile up in large groups lose no settings and no room" (seed: Int) {
  set_time_limit(120s)
  var rng = random.new(seed)
  keys = spread_keys(1 + rng.below(64))
  sector_count = 2 + rng.below(2)
  var chip = Chip.new(sector_count, sector_size, seed)
  var model = Model.new(sector_count, sector_size, max_group_size)
  var settings = with Flash = edit chip { Settings.format(max_group_size) }
  for _ in 0..20 {
    count = 33 + rng.below(30)
    edits = random_edits_of(keys, count, edit rng)
    chip.cut_power_after(rng.below(100), try rng.choice(Tear.all))
    save_through_cut(edit chip, edit settings, edit model, edits, keys, edit rng)
  }
}
