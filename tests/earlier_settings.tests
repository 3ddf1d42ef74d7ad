// Firmware may log a failed reset and carry on with the `Settings` that it had.

import flashsettings { Settings }
import flashsettings/flash { ChipFailed, Flash }
import flashsettings/simulated { Chip, Tear }
import ./model { writes }

fn format_with_cut(edit chip: Chip, operations: Size, tear: Tear) {
  chip.cut_power_after(operations, tear)
  with Flash = edit chip {
    _ = Settings.format() catch ChipFailed {} {}
  }

  chip.restore_power()
}

test "a save through an earlier Settings lasts, or else writes nothing" {
  var chip = Chip.new(4, 4096)
  var settings = with Flash = edit chip { Settings.format() }
  with Flash = edit chip { settings.save(1, :int(1)) }

  // A format takes seven operations, so the last of these doesn't cut it short.
  format_with_cut(edit chip, each(0..=7), :nothing)
  key = each(u16(2), u16(1))
  before = writes(chip)
  with Flash = edit chip { settings.save(key, :int(key)) } catch _ {
    expect writes(chip) == before
    return
  }

  with Flash = edit chip {
    settings = Settings.open()
    expect settings.get_int(key) == Int(key)
  }
}
