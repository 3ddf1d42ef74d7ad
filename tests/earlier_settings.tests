// Saves through a `Settings` from before a format or a repair. Firmware may log that one of those
// failed, and carry on with the `Settings` that it had.

import flashsettings { Settings, Unusable }
import random
import flashsettings/flash { ChipFailed, Flash }
import flashsettings/simulated { Chip, Tear }
import ./helpers/calls { contents_at_startup, load, save, writes }
import ./helpers/chips { chip_after, counted, max_group_size, numbered, sector_size, used_chip }
import ./helpers/cuts { cut_format, random_tear }
import ./helpers/damage { fill, flip_one_bit }
import ./helpers/histories {
  Found, found_after_restart, history_group, history_keys, random_history,
}
import ./helpers/model { Edit, Model, keys, random_group }
import ./helpers/repairs { is_damaged, repair_endings, repair_once }

test "a save through an earlier Settings lasts, or else writes nothing" {
  var chip = Chip.new(4, 4096)
  var settings = with Flash = edit chip { Settings.format() }
  with Flash = edit chip { settings.save(1, :int(1)) }

  // A format takes seven operations, so the last of these doesn't cut it short.
  cut_format(edit chip, each(0..=7), each(Tear.all))
  key = each(u16(2), u16(1))
  before = writes(chip)
  with Flash = edit chip { settings.save(key, :int(key)) } catch _ {
    expect writes(chip) == before
    return
  }

  with Flash = edit chip {
    settings = Settings.open()
    expect settings.get_int(key) == Int(key)
  }
}

// A save has to leave what it would have through a new `Settings`, or else fail and write nothing.
fn expect_lasts_or_writes_nothing(edit chip: Chip, edit settings: Settings, edits: [Edit]) {
  before = copy chip
  has_saved = with Flash = edit chip {
    (save(edit settings, edits) is none) catch _ { false }
  }

  if not has_saved {
    expect writes(chip) == writes(before)
    return
  }

  // A save needn't notice damage to a sector that it doesn't use.
  Found { contents, damaged, .. } = found_after_restart(before, keys) else return
  expect damaged.is_empty()
  var model = Model { ..Model.new(chip.erase_counts.size, sector_size, max_group_size), contents }
  expect model.save(edits) is none
  expect found_after_restart(chip, keys)
    == Found { contents: model.contents, used_size: model.used_size() }
}

fn flip_in_header(edit chip: Chip, edit rng: random.Rng) {
  address = rng.below(chip.erase_counts.size) * sector_size + rng.below(24)
  chip.flip_bits(address, u8(1) << rng.below(8))
}

test "no save through an earlier Settings is lost, whatever formats came between" (seed: Int) {
  set_time_limit(120s)
  has_ranges = each(false, true)
  var rng = random.new(seed)
  for _ in 0..20 {
    sector_count = 2 + rng.below(3)
    var chip = used_chip(sector_count, rng.below(try rng.choice([4, 40])), edit rng).0

    // A save may have been interrupted, perhaps while it was moving values.
    var settings = with Flash = edit chip { Settings.open(max_group_size) }
    chip.cut_power_after(rng.below(12), try rng.choice(Tear.all))
    with Flash = edit chip {
      _ = save(edit settings, random_group(has_ranges, edit rng)) catch ChipFailed {} {}
    }

    chip.restore_power()
    with Flash = edit chip { settings = Settings.open(max_group_size) }
    found = try found_after_restart(chip, keys)
    expect found.damaged.is_empty()
    unchanged = found.contents.map((key, value) => Edit { key, value })

    // A header is sometimes damaged, which may be why the chip is being formatted.
    formats = 1 + rng.below(3)
    flip_after = rng.below(2 * formats + 2)
    for done in 0..=formats {
      if done == flip_after { flip_in_header(edit chip, edit rng) }
      if done == formats { break }
      cut_format(edit chip, rng.below(sector_count + 4), try rng.choice(Tear.all))
    }

    for _ in 0..4 {
      // Whatever a read returns, it mustn't mislead the save.
      with Flash = edit chip {
        _ = load(edit settings, try rng.choice(keys)) catch _ {}
      }

      edits = if rng.chance(0.3) {
        copy unchanged.first_items(1)
      } else {
        random_group(has_ranges, edit rng)
      }

      expect_lasts_or_writes_nothing(edit chip, edit settings, edits)
    }
  }
}

test "a format that took effect is reported, and one that didn't is no hindrance" {
  var chip = Chip.new(4, 4096)
  var settings = with Flash = edit chip { Settings.format() }
  with Flash = edit chip { settings.save(1, :int(1)) }
  operations = each(0..=7)
  cut_format(edit chip, operations, :nothing)
  with Flash = edit chip {
    // The third operation writes the new header.
    if operations >= 3 {
      for _ in 0..2 { expect settings.remove(1) fails Unusable.reformatted }
      settings = Settings.open()
    }

    settings.save(2, :int(2))
    settings = Settings.open()
    expect settings.get_int(1) == if operations < 3 { 1 } else { none }
    expect settings.get_int(2) == 2 and settings.interrupted_move() is none
  }
}

test "a format is noticed even if it writes the header that was there before" {
  var chip = Chip.new(4, 4096)
  var settings = with Flash = edit chip { Settings.format() }
  with Flash = edit chip {
    settings.save(1, :int(1))
    if each(false, true) { settings.remove(1) }
  }

  header = copy chip.bytes[..24]
  chip.flip_bits(5, 0x01)
  with Flash = edit chip { expect settings.save(2, :int(2)) fails Unusable.damaged }

  chip.flip_bits(6, 0x01)  // A format reads a header through one flipped bit, but not two.
  with Flash = edit chip {
    _ = Settings.format()
    expect settings.save(2, :int(2)) fails Unusable.reformatted
  }

  expect chip.bytes[..24] == header
}

test "a format is noticed after later saves, even if a bit had flipped in the only header" {
  var chip = Chip.new(4, 256)
  var earlier = with Flash = edit chip { Settings.format() }
  with Flash = edit chip {
    for n in 1..=3 { earlier.save(u16(n), :int(n)) }
  }

  chip.flip_bits(5, 0x01)
  with Flash = edit chip {
    var settings = Settings.format()
    settings.save(1, :int(2))
    expect earlier.save(9, :int(9)) fails Unusable.reformatted
    expect earlier.remove_range(0, 9) fails Unusable.reformatted
  }
}

test "a format is noticed even if a cut erase leaves the old head as it was before" {
  var chip = Chip.new(2, 128)
  var settings = with Flash = edit chip { Settings.format() }
  cut_format(edit chip, 4, :nothing)
  chip.flip_bits(0, ~chip.bytes[0])  // The erase reached only the status.
  with Flash = edit chip { expect settings.save(1, :int(1)) fails Unusable.reformatted }
}

test "an earlier Settings doesn't write through a driver that has other sectors" {
  var settings = with Flash = Chip.new(4, 128) { Settings.format() }
  with Flash = Chip.new(2, 256) {
    _ = Settings.format()
    expect settings.save(1, :int(1)) fails Unusable.wrong_geometry
  }
}

test "an earlier Settings whose last save failed goes on with the formatted chip" {
  var chip = Chip.new(4, 4096)
  var settings = with Flash = edit chip { Settings.format() }
  with Flash = edit chip { settings.save(1, :int(1)) }
  chip.cut_power_after(each(0..4), :everything)
  with Flash = edit chip { expect settings.save(1, :int(2)) fails ChipFailed {} }
  chip.restore_power()
  cut_format(edit chip, each(0..=7), each(Tear.all))
  with Flash = edit chip {
    settings.save(1, :int(1))
    settings = Settings.open()
    expect settings.get_int(1) == 1 and settings.used_size() == 16
  }
}

test "a save through a Settings from before a repair lasts, or changes nothing" {
  var damaged = chip_after(numbered(1, 2))
  healthy = copy damaged
  damaged.flip_bits(25, 0x01)
  for chip in repair_endings(damaged, allow_loss: false) {
    var earlier = with Flash = copy healthy { Settings.open() }
    with Flash = copy chip {
      var expected = 5
      earlier.save(2, :int(5)) catch Unusable(_) { expected = 2 }
      var settings = Settings.repair()
      expect settings.get_int(1) == 1 and settings.get_int(2) == expected
    }
  }
}

test "an earlier Settings doesn't append to a head that's been written again" {
  healthy = chip_after(numbered(1, 2) + counted(1, each(20, 30, 45)))
  var damaged = copy healthy
  head = (try healthy.bytes.find_last_where(byte => byte != 0xff)) / 256
  fill(edit damaged, 256 * max(1, head - each(0, 1)), 256 * (head + 1), 0)
  for chip in repair_endings(damaged, allow_loss: true) {
    var earlier = with Flash = copy healthy { Settings.open() }
    with Flash = copy healthy { expect earlier.get_int(7) is none }
    with Flash = copy chip {
      var expected: Int? = 7
      earlier.save(7, :int(7)) catch Unusable(_) { expected = none }
      var settings = Settings.repair(allow_loss: true)
      expect settings.get_int(7) == expected
    }
  }
}

test "an earlier Settings doesn't append to a head that a repair will take for emptied" {
  var chip = chip_after(numbered(1, 2))
  var earlier = with Flash = edit chip { Settings.open() }
  chip.flip_bits(0, 0xc0)
  with Flash = edit chip { expect earlier.save(2, :int(5)) fails Unusable.damaged }
}

test "saves through a Settings from before any repairs last, or change nothing" (seed: Int) {
  set_time_limit(120s)
  var rng = random.new(seed)
  has_ranges = each(false, true)
  history = random_history(has_ranges, rng.chance(0.5), edit rng)
  for _ in 0..20 {
    var chip = copy history.chip
    var earlier = with Flash = edit chip { Settings.open(max_group_size) }
    var model = Model {
      ..Model.new(chip.erase_counts.size, sector_size, max_group_size),
      contents: contents_at_startup(edit chip, max_group_size, history_keys),
    }

    flip_one_bit(edit chip, edit rng)
    if not is_damaged(chip) { continue }
    for _ in 0..=rng.below(3) {
      chip.cut_power_after(rng.below(20), random_tear(edit rng))
      _ = repair_once(edit chip, rng.chance(0.5)) catch ChipFailed {} {}
      chip.restore_power()
      for _ in 0..rng.below(6) {
        edits = history_group(has_ranges, edit rng)
        refusal = with Flash = edit chip { save(edit earlier, edits) } catch Unusable(_) {
          continue
        }

        expect refusal == model.save(edits)
      }
    }

    kept = repair_once(edit chip, false)
    expect kept.damaged.is_empty() and kept.is_all_of(model.contents)
  }
}
