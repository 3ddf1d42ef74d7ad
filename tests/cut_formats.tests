// What's left when a format is cut short, on a chip that's damaged before that or after it.

import flashsettings { Settings }
import flashsettings/flash { ChipFailed, Flash }
import flashsettings/simulated { Chip, Tear }
import ./model { writes }
import ./repair { chip_after, numbered }
import ./starting { numbers_at_start_up }

// Returns the chip as each power cut during a format leaves it.
fn cut_formats(before: Chip) -> List<Chip> {
  var formatted = copy before, chips = List<Chip>()
  with Flash = edit formatted { _ = Settings.format() }
  for operations in 0..writes(formatted) - writes(before) {
    for tear in Tear.all {
      var chip = copy before
      chip.cut_power_after(operations, tear)
      with Flash = edit chip { expect Settings.format() fails ChipFailed {} }
      chip.restore_power()
      chips.push(chip)
    }
  }

  chips
}

fn expect_cut_formats_leave_all_or_none(before: Chip, saved: [(u16, Int)]) {
  var chips = cut_formats(before)
  for edit chip in chips {
    (found, has_warned) = numbers_at_start_up(edit chip)
    expect not has_warned and (found == saved or found.is_empty())
  }
}

test "a cut format leaves all or none, though a bit had flipped in the newest header" {
  var chip = chip_after(numbered(1, 24))
  chip.flip_bits(261, 0x01)
  expect_cut_formats_leave_all_or_none(chip, numbered(1, 24))
}

test "a cut format leaves all or none, though a bit had flipped in the only header" {
  var chip = Chip.new(4, 256, seed: 4)
  with Flash = edit chip {
    var settings = Settings.format()
    for n in 1..12 by 2 {
      settings.save_group([:set(u16(n), :int(n)), :set(u16(n + 1), :int(n + 1))])
    }
  }

  chip.flip_bits(5, 0x01)
  expect_cut_formats_leave_all_or_none(chip, numbered(1, 12))
}
