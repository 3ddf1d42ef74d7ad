// A save that's interrupted leaves only its group's status to say how far it got, and a flipped bit
// mustn't make that look like another stage.

import flashsettings { Settings, Unreadable, Unusable }
import flashsettings/flash { ChipFailed, Flash }
import flashsettings/simulated { Chip, Tear }

// Saves settings 1 and 2 as 1, and then as 2 with a power cut. The second group begins at 56.
fn chip_after_cut(operations: Size, tear: Tear) -> Chip {
  var chip = Chip.new(4, 4096)
  var settings = with Flash = edit chip { Settings.format() }
  with Flash = edit chip { settings.save_group([:set(1, :int(1)), :set(2, :int(1))]) }
  chip.cut_power_after(operations, tear)
  with Flash = edit chip {
    expect settings.save_group([:set(1, :int(2)), :set(2, :int(2))]) fails ChipFailed {}
  }

  chip.restore_power()
  chip
}

test "a flipped bit doesn't undo the commit of a group that's half applied" {
  var chip = chip_after_cut(3, :nothing)
  chip.flip_bits(56, 0x01)
  with Flash = edit chip {
    var settings = Settings.open()
    expect settings.get_int(1) == 2 and settings.get_int(2) == 2
  }
}

test "a flipped bit doesn't leave old values to come back after a removal" {
  var chip = chip_after_cut(2, :nothing)
  chip.flip_bits(56, 0x02)
  with Flash = edit chip {
    var settings = Settings.open()
    expect settings.get_int(1) == 2 and settings.get_int(2) == 2
    settings.remove(1)
    settings.remove(2)
    settings = Settings.open()
    expect settings.get_int(1) is none and settings.get_int(2) is none
  }
}

test "after a cut and a flip, both settings are old or both are new, and can be removed" {
  set_time_limit(120s)
  cut = chip_after_cut(each(0..5), each(Tear.all))  // The save makes five writes.
  for address in 0..128 {
    for bit in 0..8 {
      var chip = copy cut
      chip.flip_bits(address, u8(1) << bit)
      with Flash = edit chip {
        var settings = Settings.open() catch Unusable.damaged { continue }
        found = (settings.get_int(1), settings.get_int(2)) catch Unreadable.damaged_value {
          continue
        }

        expect found is (some(1), some(1)) | (some(2), some(2))
        settings.remove(1)
        settings.remove(2)
        settings = Settings.open()
        expect settings.get_int(1) is none and settings.get_int(2) is none
        expect settings.used_size() == 0
      }
    }
  }
}
