// Saves that a power cut or a failed read stops, on a chip with no damage.

import flashsettings { Settings }
import random
import flashsettings/flash { ChipFailed, Flash }
import flashsettings/simulated { Chip, Tear }
import ./helpers/calls { contents_at_startup, load_all, save, start_and_save, writes }
import ./helpers/cuts { save_through_cut }
import ./helpers/model { Contents, Model, keys, random_group }

const sector_size = 160
const max_group_size = 60

fn formatted_chip(sector_count: Int, seed: Int) -> Chip {
  var chip = Chip.new(sector_count, sector_size, seed)
  with Flash = edit chip { _ = Settings.format(max_group_size) }
  chip
}

// Cuts the power during the first write of one startup, the second of the next, and so on.
fn contents_after_cut_startups(edit chip: Chip, tear: Tear) -> Contents {
  var allowed = 0
  loop {
    chip.restore_power()
    chip.cut_power_after(allowed, tear)
    allowed += 1
    contents = contents_at_startup(edit chip, max_group_size) catch ChipFailed {} { continue }
    chip.restore_power()
    return contents
  }
}

test "a group is entirely old or entirely new, wherever the power fails" {
  set_time_limit(120s)
  sector_count = each(2, 3, 4)
  tear = each(Tear.all)
  has_ranges = each(false, true)
  var rng = random.new(sector_count * 10 + Int(tear))
  var chip = formatted_chip(sector_count, rng.below(1000))
  var model = Model.new(sector_count, sector_size, max_group_size)

  // This goes on until each sector has been reclaimed twice.
  while chip.erase_counts.any(count => count < 4) {
    edits = random_group(has_ranges, edit rng)
    old_contents = copy model.contents
    if model.save(edits) is not none { continue }
    before = copy chip
    start_and_save(edit chip, max_group_size, edits)

    var was_new = false
    for operations in 0..writes(chip) - writes(before) {
      var cut = copy before
      cut.cut_power_after(operations, tear)
      expect start_and_save(edit cut, max_group_size, edits) fails ChipFailed {}
      found = contents_after_cut_startups(edit cut, tear)
      expect found == model.contents or (found == old_contents and not was_new)
      was_new = found == model.contents

      // The outcome is settled, and the chip still takes the save.
      writes_before = writes(cut)
      expect contents_at_startup(edit cut, max_group_size) == found and writes(cut) == writes_before
      start_and_save(edit cut, max_group_size, edits)
      expect contents_at_startup(edit cut, max_group_size) == model.contents
    }
  }
}

test "cuts that pile up lose no settings and no room, with or without a restart" (seed: Int) {
  has_ranges = each(false, true)
  var rng = random.new(seed)
  sector_count = 2 + rng.below(3)
  var chip = formatted_chip(sector_count, seed)
  var model = Model.new(sector_count, sector_size, max_group_size)
  var settings = with Flash = edit chip { Settings.open(max_group_size) }
  for _ in 0..100 {
    edits = random_group(has_ranges, edit rng)
    chip.cut_power_after(rng.below(16), try rng.choice(Tear.all))
    save_through_cut(edit chip, edit settings, edit model, edits, keys, edit rng)
  }
}

// Fails one read, and passes every other call on.
type FailingRead { reads_left: Int }

FailingRead is Flash {
  forward geometry, program, erase

  fn read(edit self, sector: Size, offset: Size, edit into: [u8]) fails ChipFailed {
    @reads_left -= 1
    if @reads_left == -1 { fail ChipFailed {} }
    Flash.read(sector, offset, edit into)
  }
}

test "a read that fails during a save leaves the group old or new" (seed: Int) {
  has_ranges = each(false, true)
  var rng = random.new(seed), model = Model.new(3, sector_size, max_group_size)
  with Flash = formatted_chip(3, seed) {
    var settings = Settings.open(max_group_size)
    for _ in 0..60 {
      edits = random_group(has_ranges, edit rng)
      var next = copy model
      _ = next.save(edits)
      var has_failed = false
      with Flash = FailingRead { reads_left: rng.below(40) } {
        _ = save(edit settings, edits) catch ChipFailed {} { has_failed = true }
      }

      found = load_all(edit settings)
      if not has_failed or found == next.contents { model = next }
      expect found == model.contents and settings.used_size() == model.used_size()
    }
  }
}
