// Bits that flip while a save is running, which is when writes to their neighbors disturb them. A
// save looks at a setting more than once, and mustn't count on finding it the same.

import flashsettings { Settings, Unreadable }
import flashsettings/flash { ChipFailed, Flash, Geometry }
import flashsettings/simulated { Chip }
import ./damage { max_group_size, sector_size }

// Lets some reads, writes and erases through to the chip, and flips a bit before the next.
type LateFlip { chip: Chip, calls_left: Int, address: Size, mask: u8 }

fn LateFlip.count_call(edit self) {
  if @calls_left == 0 { @chip.flip_bits(@address, @mask) }
  @calls_left -= 1
}

LateFlip is Flash {
  fn geometry(self) -> Geometry {
    Geometry { sector_count: @chip.erase_counts.size, sector_size }
  }

  fn read(edit self, sector: Size, offset: Size, edit into: [u8]) fails ChipFailed {
    @count_call()
    with Flash = edit @chip { Flash.read(sector, offset, edit into) }
  }

  fn program(edit self, sector: Size, offset: Size, bytes: [u8]) fails ChipFailed {
    @count_call()
    with Flash = edit @chip { Flash.program(sector, offset, bytes) }
  }

  fn erase(edit self, sector: Size) fails ChipFailed {
    @count_call()
    with Flash = edit @chip { Flash.erase(sector) }
  }
}

// Setting 1 is the first record, so this is where its value is.
const first_value = 32

test "a value that's damaged during a save doesn't push the group past its sector" {
  var chip = Chip.new(2, sector_size)
  var settings = with Flash = edit chip { Settings.format(max_group_size) }
  with Flash = edit chip {
    settings.save(1, :int(1))
    for n in 0..4 { settings.save(2, :int(n)) }  // This leaves room for one more.
  }

  var flip = LateFlip { chip, calls_left: each(0..16), address: first_value, mask: 0x04 }
  with Flash = edit flip {
    var expected = 9
    settings.save_group([:set(2, :int(9)), :set(1, :int(1))]) catch ChipFailed {} { expected = 3 }
    expect settings.get_int(2) == expected
  }
}

test "a value that's damaged after its group is written isn't removed" {
  var chip = Chip.new(2, sector_size)
  var settings = with Flash = edit chip { Settings.format(max_group_size) }
  with Flash = edit chip { settings.save_group([:set(1, :int(1)), :set(2, :int(2))]) }

  // The bit flips just before the commit.
  with Flash = LateFlip { chip, calls_left: 8, address: first_value, mask: 0x04 } {
    settings.save_group([:set(1, :int(1)), :set(2, :int(9))])
    if each(true, false) { settings = Settings.open(max_group_size) }
    expect settings.get_int(1) fails Unreadable.damaged_value
    expect settings.get_int(2) == 9
  }
}
