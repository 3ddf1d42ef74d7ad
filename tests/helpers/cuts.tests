// Ways to cut the power.

import flashsettings { Refusal, Settings, Unusable }
import random
import flashsettings/flash { ChipFailed, Flash }
import flashsettings/simulated { Chip, Tear }
import ./calls { load_all, save, writes }
import ./model { Edit, Model }

pub fn random_tear(edit rng: random.Rng) -> Tear { Tear.all[rng.below(Tear.all.size)] }

pub fn format_chip(edit chip: Chip) {
  with Flash = edit chip { _ = Settings.format() }
}

// The format finishes if it takes no more than this many writes and erases.
pub fn cut_format(edit chip: Chip, operations: Size, tear: Tear) {
  chip.cut_power_after(operations, tear)
  format_chip(edit chip) catch ChipFailed {} {}
  chip.restore_power()
}

pub data Endings { cuts: List<Chip>, uncut: Chip }

// Returns the chip as each power cut during some work leaves it, and as the whole work does.
pub fn every_cut(
  before: Chip,
  work: fn(edit Chip) fails Refusal | Unusable | ChipFailed,
) -> Endings {
  var uncut = copy before, cuts = List<Chip>()
  work(edit uncut)
  for operations in 0..writes(uncut) - writes(before) {
    for tear in Tear.all {
      var chip = copy before
      chip.cut_power_after(operations, tear)
      expect work(edit chip) fails ChipFailed {}
      chip.restore_power()
      cuts.push(chip)
    }
  }

  Endings { cuts, uncut }
}

// Saves on a chip whose power may be about to fail, and expects the group to be old or new. It
// brings the model up to date with which.
pub fn save_through_cut(
  edit chip: Chip,
  edit settings: Settings,
  edit model: Model,
  edits: [Edit],
  wanted: [u16],
  edit rng: random.Rng,
) {
  var next = copy model
  refusal = next.save(edits)
  with Flash = edit chip {
    {
      answer = save(edit settings, edits)
      expect answer == refusal
      model = copy next
    } catch ChipFailed {} {}
  }

  was_cut = not chip.has_power
  chip.restore_power()
  with Flash = edit chip {
    if rng.chance(0.5) { settings = Settings.open(model.max_group_size) }
    early_size: Int? = if rng.chance(0.5) { settings.used_size() } else { none }
    found = load_all(edit settings, wanted)
    if was_cut and found == next.contents { model = next }
    expect found == model.contents and settings.used_size() == model.used_size()
    if early_size is some(size) { expect size == model.used_size() }
  }
}
