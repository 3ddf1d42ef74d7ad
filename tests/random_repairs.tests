// Repairs chips with random histories, and compares what's kept with what the saves left.

import flashsettings { Settings, Unusable }
import random
import flashsettings/flash { ChipFailed, Flash }
import flashsettings/simulated { Chip }
import ./helpers/calls { load, save }
import ./helpers/chips { max_group_size, sector_size }
import ./helpers/damage { damage_sector, disguise_of, flip_one_bit, undoes_marks }
import ./helpers/histories { history_group, random_history }
import ./helpers/model { Edit, Model }
import ./helpers/repairs { is_damaged, repair_once, repair_with_cuts }

test "one flipped bit loses nothing, whatever was interrupted" (seed: Int) {
  set_time_limit(120s)
  var rng = random.new(seed)
  has_ranges = each(false, true)
  history = random_history(has_ranges, rng.chance(0.8), edit rng)
  for _ in 0..20 {
    var chip = copy history.chip
    flip_one_bit(edit chip, edit rng)
    kept = try repair_with_cuts(edit chip, rng.chance(0.2), edit rng)
    expect kept.damaged.size <= 1 and history.outcomes.any(outcome => kept.is_all_of(outcome))
  }
}

// Notes where the last read ended, which for a lookup is the end of the setting's value.
type LastRead { end: Int = 0 }

LastRead is Flash {
  forward geometry, program, erase

  fn read(edit self, sector: Size, offset: Size, edit into: [u8]) fails ChipFailed {
    @end = sector * sector_size + offset + into.size
    Flash.read(sector, offset, edit into)
  }
}

fn last_address_of(chip: Chip, key: u16) -> Int {
  var last_read = LastRead {}
  with Flash = copy chip {
    var settings = Settings.open(max_group_size)
    with Flash = edit last_read { _ = load(edit settings, key) }
  }

  last_read.end - 1
}

// Damage passes a header's checks by chance in about one of 25,000 runs, so these seeds are fixed.
test "worse damage in a sector needs consent, and spares the settings elsewhere" {
  set_time_limit(120s)
  var rng = random.new(each(0..300))
  has_ranges = each(false, true)
  history = random_history(has_ranges, rng.chance(0.5), edit rng)
  for _ in 0..20 {
    var chip = copy history.chip
    damage_sector(edit chip, rng.below(chip.erase_counts.size), edit rng)
    if not is_damaged(chip) { continue }
    first_damaged = try List
      .filled_by(chip.bytes.size, n => n)
      .find_where(n => chip.bytes[n] != history.chip.bytes[n])

    disguise = disguise_of(history.chip, chip, first_damaged / sector_size)
    if disguise is some(:splits_group | :revives_group) { continue }
    may_hide = disguise is some(:ends_records)
    if repair_with_cuts(edit chip, false, edit rng, may_hide) is some(kept) {
      expect history.outcomes.any(outcome => {
        if may_hide { kept.is_part_of(outcome) } else { kept.is_all_of(outcome) }
      })

      continue
    }

    kept = try repair_with_cuts(edit chip, true, edit rng, may_hide)
    expect history.outcomes.any(outcome => kept.is_part_of(outcome))
    [saved] = history.outcomes else continue
    for key, _ in saved {
      address = last_address_of(history.chip, key)
      if address < first_damaged or address / sector_size != first_damaged / sector_size {
        expect kept.contents.has(key)
      }
    }
  }
}

// Goes on saving until a save fails as damaged. Returns the chip as it was before that one, and the
// edits that it was making.
fn save_until_damaged(
  edit chip: Chip,
  edit settings: Settings,
  edit rng: random.Rng,
) -> (Chip, List<Edit>)? {
  for _ in 0..40 {
    before = copy chip
    edits = history_group(true, edit rng)
    with Flash = edit chip {
      _ = save(edit settings, edits) catch Unusable(problem) {
        return if problem is :damaged { (before, edits) } else { none }
      }
    }
  }

  none
}

test "a save that only damage stops costs no setting that a repair could have kept" {
  set_time_limit(120s)
  var rng = random.new(each(1000..1300))
  history = random_history(true, false, edit rng)
  for _ in 0..10 {
    var chip = copy history.chip
    var settings = with Flash = edit chip { Settings.open(max_group_size) }
    sector = rng.below(chip.erase_counts.size)
    erases = chip.erase_counts[sector]
    damage_sector(edit chip, sector, edit rng)
    (unsaved, edits) = save_until_damaged(edit chip, edit settings, edit rng) else continue
    var before = unsaved
    if chip.erase_counts[sector] > erases { continue }

    // The damage may spread to the sector's header before the device restarts.
    if rng.chance(0.5) {
      address = sector * sector_size + 1 + rng.below(23)
      before.flip_bits(address, 0xff)
      chip.flip_bits(address, 0xff)
    }

    could_keep = repair_once(edit before, true) catch Unusable.unformatted { continue }
    kept = try repair_with_cuts(edit chip, true, edit rng, may_leave_damage: true)

    // The save may have been committed before it met the damage.
    var saved = Model { contents: could_keep.contents, max_group_size, capacity: Int.max_value() }
    _ = saved.save(edits)
    expect [could_keep.contents, saved.contents].any(
      outcome => outcome.all((key, value) => kept.contents.get(key) == value)
    )
  }
}

test "damage in several sectors brings nothing back" {
  set_time_limit(120s)
  var rng = random.new(each(0..300))
  has_ranges = each(false, true)
  history = random_history(has_ranges, rng.chance(0.5), edit rng)
  for _ in 0..20 {
    var chip = copy history.chip, is_disguised = false
    for sector in 0..chip.erase_counts.size {
      if rng.chance(0.5) { damage_sector(edit chip, sector, edit rng) }
      if disguise_of(history.chip, chip, sector) is not none { is_disguised = true }
      if undoes_marks(history.chip, chip, sector) { is_disguised = true }
    }

    if is_disguised or not is_damaged(chip) { continue }
    if repair_with_cuts(edit chip, false, edit rng, may_leave_damage: true) is some(kept) {
      expect history.outcomes.any(outcome => kept.is_all_of(outcome))
      continue
    }

    var uncut = copy chip
    kept = repair_once(edit uncut, true)
    expect history.outcomes.any(outcome => kept.is_part_of(outcome))

    // If no header is whole and nothing can be kept, a cut may leave the chip unformatted.
    if kept.used_size > 0 {
      expect repair_with_cuts(edit chip, true, edit rng, may_leave_damage: true) == kept
    }
  }
}
