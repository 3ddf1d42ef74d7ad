// A power cut leaves old and half-written things on the chip, and a flipped bit mustn't make any of
// them pass for current.

import flashsettings { Settings, Unreadable, Unusable }
import random
import flashsettings/flash { ChipFailed, Flash }
import flashsettings/simulated { Chip, Tear }
import ./helpers/calls { contents_at_startup, load, save, writes }
import ./helpers/chips { chip_due_for_reclaim, max_group_size, mixed_group, sector_size, used_chip }
import ./helpers/cuts { cut_format }
import ./helpers/model { Contents, keys }

// Whether startup reports damage, or else finds one of these outcomes, apart from a single value
// that it reports as damaged.
fn starts_up_with_one_of(edit chip: Chip, outcomes: [Contents]) -> Bool {
  with Flash = edit chip {
    var settings = Settings.open(max_group_size) catch Unusable(problem) {
      return problem is :damaged or (problem is :unformatted and outcomes.has(Map()))
    }

    var possible = copy outcomes, damaged_values = 0
    for key in keys {
      found = load(edit settings, key) catch Unreadable.damaged_value {
        damaged_values += 1
        continue
      }

      possible.retain(contents => contents.get(key) == found)
    }

    damaged_values <= 1 and not possible.is_empty()
  }
}

test "a lost header doesn't bring back the settings from before a format" {
  var chip = Chip.new(4, 4096)
  with Flash = edit chip {
    var settings = Settings.format()
    settings.save(1, :int(1))
  }

  chip.cut_power_after(3, :nothing)
  with Flash = edit chip { expect Settings.format() fails ChipFailed {} }
  chip.restore_power()
  with Flash = edit chip {
    var settings = Settings.open()
    settings.save(1, :int(2))
  }

  chip.flip_bits(4101, 1)
  with Flash = edit chip { expect Settings.open() fails Unusable.damaged }
}

test "damage from before an interrupted format doesn't cost the settings saved after it" {
  var chip = Chip.new(3, sector_size)
  with Flash = edit chip {
    var settings = Settings.format(max_group_size)
    for n in 0..7 { settings.save(1, :int(n)) }
    _ = Settings.format(max_group_size)  // This leaves one header, in sector 2.
  }

  chip.flip_bits(2 * sector_size + 1, 0x01)
  cut_format(edit chip, 3, :nothing)
  with Flash = edit chip {
    var settings = Settings.open(max_group_size) catch Unusable(_) {
      Settings.format(max_group_size)
    }

    for n in 0..7 { settings.save(1, :int(n)) }
    settings = Settings.open(max_group_size)
    expect settings.get_int(1) == 6
  }
}

// Each bit of a sector's status, and one of each other byte of its header.
fn header_flips() -> List<(Int, u8)> {
  List.filled_by(8, bit => (0, u8(1) << bit)) + List.filled_by(23, n => (n + 1, u8(1) << (n % 8)))
}

// How far the device has got since the cut, when the bit flips.
type Stage = still_off | started | saved_to

test "no flipped bit undoes an interrupted format" {
  set_time_limit(120s)
  sector_count = each(2, 3, 4)
  var rng = random.new(1)
  (used, old_contents) = used_chip(sector_count, each(8, 60), edit rng)
  var chip = used
  cut_format(edit chip, each(0..sector_count + 3), each(Tear.all))
  var outcomes: List<Contents> = [old_contents, Map()]
  stage = each(Stage.all)
  if stage is :saved_to {
    with Flash = edit chip {
      var settings = Settings.open(max_group_size)
      settings.save(old_contents.keys()[0], :text(""))
    }
  }

  if stage is not :still_off { outcomes = [contents_at_startup(edit chip, max_group_size)] }
  for sector in 0..sector_count {
    for (offset, mask) in header_flips() {
      var flipped = copy chip
      flipped.flip_bits(sector * sector_size + offset, mask)
      expect starts_up_with_one_of(edit flipped, outcomes)

      // Nor does a second format, whether or not that's interrupted too.
      cut_format(edit flipped, rng.below(sector_count + 4), try rng.choice(Tear.all))
      expect starts_up_with_one_of(edit flipped, outcomes + [Map()])
    }
  }
}

fn after_cut_save(take chip: Chip, operations: Size, tear: Tear) -> Chip {
  var cut = chip
  cut.cut_power_after(operations, tear)
  with Flash = edit cut {
    var settings = Settings.open(max_group_size)
    _ = save(edit settings, mixed_group()) catch ChipFailed {} {}
  }

  cut.restore_power()
  cut
}

test "a flipped bit after an interrupted save leaves the group old or new" {
  set_time_limit(120s)
  var before = chip_due_for_reclaim(each(2, 3))
  var after = after_cut_save(before, 1000, :nothing)
  expect after.usage.erases == before.usage.erases + 1
  outcomes = [
    contents_at_startup(edit before, max_group_size),
    contents_at_startup(edit after, max_group_size),
  ]
  tear = each(Tear.all)
  for operations in 0..writes(after) - writes(before) {
    cut = after_cut_save(before, operations, tear)
    for address, byte in cut.bytes {
      for bit in 0..8 {
        var flipped = copy cut
        flipped.flip_bits(address, u8(1) << bit)
        expect starts_up_with_one_of(edit flipped, outcomes)
      }
    }
  }
}

// Leaves a group that sets keys 1 and 2, and was never committed, at the start of sector 0.
fn abandon_group(edit chip: Chip) -> Settings {
  var settings = with Flash = edit chip { Settings.format() }
  chip.cut_power_after(1, :nothing)  // The second write is the commit.
  with Flash = edit chip {
    expect settings.save_group([:set(1, :int(1)), :set(2, :int(2))]) fails ChipFailed {}
  }

  chip.restore_power()
  with Flash = edit chip { settings.save(3, :int(3)) }
  settings
}

test "one flipped bit leaves an abandoned group as it was" {
  var chip = Chip.new(4, 4096)
  var settings = abandon_group(edit chip)
  chip.flip_bits(24, u8(1) << each(0..8))
  with Flash = edit chip {
    if each(false, true) { settings = Settings.open() }
    expect settings.get_int(2) is none and settings.used_size() == 16
  }
}

test "a read doesn't take a value from an abandoned group whose commit bits have flipped" {
  var chip = Chip.new(4, 4096)
  var settings = abandon_group(edit chip)
  chip.flip_bits(24, each(0x03, 0x07))
  with Flash = edit chip { expect settings.get_int(2) fails Unusable.damaged }
}

test "startup doesn't bring in an abandoned group as it finishes a later one" {
  var chip = Chip.new(4, 4096)
  var settings = abandon_group(edit chip)
  chip.cut_power_after(1, :everything)
  with Flash = edit chip { expect settings.save(1, :int(9)) fails ChipFailed {} }
  chip.restore_power()
  chip.flip_bits(24, each(0x03, 0x07))
  with Flash = edit chip { expect Settings.open() fails Unusable.damaged }
}
