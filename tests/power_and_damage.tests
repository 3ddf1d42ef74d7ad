// A power cut leaves old and half-written things on the chip, and a flipped bit mustn't make any of
// them pass for current.

import flashsettings { Settings, Unusable }
import flashsettings/flash { ChipFailed, Flash }
import flashsettings/simulated { Chip, Tear }
import ./helpers/calls { contents_at_startup, save, writes }
import ./helpers/chips { chip_due_for_reclaim, max_group_size, mixed_group }
import ./helpers/damage { starts_up_with_one_of }

fn after_cut_save(take chip: Chip, operations: Size, tear: Tear) -> Chip {
  var cut = chip
  cut.cut_power_after(operations, tear)
  with Flash = edit cut {
    var settings = Settings.open(max_group_size)
    _ = save(edit settings, mixed_group()) catch ChipFailed {} {}
  }

  cut.restore_power()
  cut
}

test "a flipped bit after an interrupted save leaves the group old or new" {
  set_time_limit(120s)
  var before = chip_due_for_reclaim(each(2, 3))
  var after = after_cut_save(before, 1000, :nothing)
  expect after.usage.erases == before.usage.erases + 1
  outcomes = [
    contents_at_startup(edit before, max_group_size),
    contents_at_startup(edit after, max_group_size),
  ]
  tear = each(Tear.all)
  for operations in 0..writes(after) - writes(before) {
    cut = after_cut_save(before, operations, tear)
    for address, byte in cut.bytes {
      for bit in 0..8 {
        var flipped = copy cut
        flipped.flip_bits(address, u8(1) << bit)
        expect starts_up_with_one_of(edit flipped, outcomes)
      }
    }
  }
}

// Leaves a group that sets keys 1 and 2, and was never committed, at the start of sector 0.
fn abandon_group(edit chip: Chip) -> Settings {
  var settings = with Flash = edit chip { Settings.format() }
  chip.cut_power_after(1, :nothing)  // The second write is the commit.
  with Flash = edit chip {
    expect settings.save_group([:set(1, :int(1)), :set(2, :int(2))]) fails ChipFailed {}
  }

  chip.restore_power()
  with Flash = edit chip { settings.save(3, :int(3)) }
  settings
}

test "one flipped bit leaves an abandoned group as it was" {
  var chip = Chip.new(4, 4096)
  var settings = abandon_group(edit chip)
  chip.flip_bits(24, u8(1) << each(0..8))
  with Flash = edit chip {
    if each(false, true) { settings = Settings.open() }
    expect settings.get_int(2) is none and settings.used_size() == 16
  }
}

test "a read doesn't take a value from an abandoned group whose commit bits have flipped" {
  var chip = Chip.new(4, 4096)
  var settings = abandon_group(edit chip)
  chip.flip_bits(24, each(0x03, 0x07))
  with Flash = edit chip { expect settings.get_int(2) fails Unusable.damaged }
}

test "startup doesn't bring in an abandoned group as it finishes a later one" {
  var chip = Chip.new(4, 4096)
  var settings = abandon_group(edit chip)
  chip.cut_power_after(1, :everything)
  with Flash = edit chip { expect settings.save(1, :int(9)) fails ChipFailed {} }
  chip.restore_power()
  chip.flip_bits(24, each(0x03, 0x07))
  with Flash = edit chip { expect Settings.open() fails Unusable.damaged }
}
