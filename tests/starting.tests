// What README.md's `start_up` makes of a damaged chip.

import flashsettings { Settings, Unusable }
import flashsettings/flash { Flash }
import flashsettings/simulated { Chip }
import ./repair { chip_after, counted, fill, numbered }

// This is README.md's, and also returns whether it warned that settings may have been lost.
pub fn start_up(max_group_size: Size? = none) -> (Settings, Bool) {
  {
    settings = Settings.repair(max_group_size) catch Unusable.unformatted {
      Settings.format(max_group_size)
    }

    (settings, false)
  } catch Unusable.damaged {
    (Settings.repair(max_group_size, allow_loss: true), true)
  }
}

// Returns the integers that startup finds under the keys up to 32, and whether it warned.
pub fn numbers_at_start_up(edit chip: Chip) -> (List<(u16, Int)>, Bool) {
  with Flash = edit chip {
    (started, has_warned) = start_up()
    var settings = started, numbers = List<(u16, Int)>()
    for key in u16(0)..=32 {
      if settings.get_int(key) is some(number) { numbers.push((key, number)) }
    }

    (numbers, has_warned)
  }
}

pub fn flip_low_bits(edit chip: Chip, addresses: [Int]) {
  for address in addresses { chip.flip_bits(address, 0x01) }
}

test "a save that meets damage in the oldest sector doesn't cost the settings in the others" {
  var chip = chip_after(counted(1, 15) + numbered(1, 10))
  var settings = with Flash = edit chip { Settings.open() }
  if each(false, true) { fill(edit chip, 0, 32, 0) } else { flip_low_bits(edit chip, [5, 6, 25]) }
  with Flash = edit chip {
    for n in 16..=32 { settings.save(0, :int(n)) }
    expect settings.save(0, :int(33)) fails Unusable.damaged
  }

  expect numbers_at_start_up(edit chip).0 == counted(32, 32) + numbered(1, 10)
}
