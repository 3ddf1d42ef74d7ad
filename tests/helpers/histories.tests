// Chips with random histories of saves and power cuts, and what a startup finds on them.

import flashsettings { Settings, Unreadable, Unusable }
import random
import flashsettings/flash { ChipFailed, Flash }
import flashsettings/simulated { Chip }
import ./calls { contents_at_startup, load, save }
import ./chips { max_group_size, sector_size }
import ./cuts { random_tear }
import ./model { Contents, Edit, Model, random_edits_of, random_range_removal, size_of }

// Two of them share a slot.
pub const history_keys: [u16] = [0, 1, 2, 3, 32, 0xffff]

// The outcomes are the settings before and after a save that was interrupted. If none was, there's
// only one.
pub data History { chip: Chip, outcomes: List<Contents> }

pub fn history_group(has_ranges: Bool, edit rng: random.Rng) -> List<Edit> {
  if has_ranges and rng.chance(0.3) { return random_range_removal(history_keys, edit rng) }
  random_edits_of(history_keys, 1 + rng.below(3), edit rng)
}

pub fn random_history(has_ranges: Bool, is_interrupted: Bool, edit rng: random.Rng) -> History {
  sector_count = 2 + rng.below(4)
  var chip = Chip.new(sector_count, sector_size, rng.below(1 << 30))
  var model = Model.new(sector_count, sector_size, max_group_size)
  for _ in 0..=rng.below(2) {
    with Flash = edit chip { _ = Settings.format(max_group_size) }
  }

  saves = 1 + rng.below(if rng.chance(0.5) { 6 } else { 40 })
  for n in 0..=saves {
    // The first and the last change something, and so finish any move.
    edits = if n == 0 or (n == saves and not is_interrupted) {
      List.filled(1, Edit { key: 0, value: :int(100 + n) })
    } else {
      history_group(has_ranges, edit rng)
    }

    before = copy model.contents
    is_refused = model.save(edits) is not none
    is_cut = if n == saves { is_interrupted } else { n > 0 and rng.chance(0.2) }
    if is_cut { chip.cut_power_after(rng.below(10), random_tear(edit rng)) }
    with Flash = edit chip {
      var settings = Settings.open(max_group_size)
      _ = save(edit settings, edits) catch ChipFailed {} {}
    }

    chip.restore_power()

    // A save that's refused doesn't finish an earlier one's move.
    if (is_cut or is_refused) and n == saves {
      return History { chip, outcomes: [before, model.contents] }
    }

    if is_cut {
      model.contents = contents_at_startup(edit chip, max_group_size, history_keys)
    }
  }

  History { chip, outcomes: [model.contents] }
}

pub data Found { contents: Contents = Map(), damaged: List<u16> = [], used_size: Int }

pub fn read_all(take opened: Settings, wanted: [u16] = history_keys) -> Found {
  var settings = opened
  var found = Found { used_size: settings.used_size() }
  for key in wanted {
    value = load(edit settings, key) catch Unreadable.damaged_value {
      found.damaged.push(key)
      continue
    }

    if value is some(stored) { found.contents[key] = stored }
  }

  found
}

// What a restart would find, or none if it would report damage. The chip is left as it is.
pub fn found_after_restart(chip: Chip, wanted: [u16] = history_keys) -> Found? {
  with Flash = copy chip {
    read_all(Settings.open(max_group_size) catch Unusable.damaged { return none }, wanted)
  }
}

pub fn Found.is_part_of(self, outcome: Contents) -> Bool {
  @contents.all((key, value) => outcome.get(key) == value)
    and @damaged.all(key => outcome.has(key))
    and @used_size == (@contents.keys() + @damaged).sum(key => size_of(outcome.get(key)))
}

pub fn Found.is_all_of(self, outcome: Contents) -> Bool {
  @is_part_of(outcome) and @contents.size + @damaged.size == outcome.size
}
