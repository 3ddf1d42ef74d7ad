// Chips for tests to start from.

import flashsettings { Settings }
import random
import flashsettings/flash { ChipFailed, Flash }
import flashsettings/simulated { Chip }
import ./calls { save }
import ./model { Contents, Edit, Model, random_edits }

// The small chips and the random histories have these.
pub const sector_size = 128
pub const max_group_size = 48

// Returns four sectors on which these numbers were saved one at a time.
pub fn chip_after(saves: [(u16, Int)], removed: u16? = none, sector_bytes: Int = 256) -> Chip {
  var chip = Chip.new(4, sector_bytes)
  with Flash = edit chip {
    var settings = Settings.format()
    for (key, value) in saves { settings.save(key, :int(value)) }
    if removed is some(key) { settings.remove(key) }
  }

  chip
}

// Each key is saved as its own number.
pub fn numbered(first: Int, last: Int) -> List<(u16, Int)> {
  List.filled_by(last - first + 1, n => (u16(first + n), first + n))
}

// Key 0 is saved as each number.
pub fn counted(first: Int, last: Int) -> List<(u16, Int)> {
  List.filled_by(last - first + 1, n => (u16(0), first + n))
}

// After these saves, a group that would make 0 to 2 all 7 is whole, but hasn't been committed.
pub fn chip_with_abandoned_group(saves: [(u16, Int)]) -> Chip {
  var chip = chip_after(saves)
  var settings = with Flash = edit chip { Settings.open() }
  chip.cut_power_after(2, :nothing)  // The records take two writes.
  with Flash = edit chip {
    expect settings.save_group([
      :set(0, :int(7)),
      :set(1, :int(7)),
      :set(2, :int(7)),
    ]) fails ChipFailed {}
  }

  chip.restore_power()
  chip
}

// Returns a chip that has been through some saves, with what it holds.
pub fn used_chip(sector_count: Int, saves: Int, edit rng: random.Rng) -> (Chip, Contents) {
  var chip = Chip.new(sector_count, sector_size)
  var model = Model.new(sector_count, sector_size, max_group_size)
  with Flash = edit chip {
    var settings = Settings.format(max_group_size)
    for _ in 0..saves {
      edits = random_edits(edit rng)
      expect save(edit settings, edits) == model.save(edits)
    }
  }

  (chip, model.contents)
}

// It replaces one setting, removes another and adds a third.
pub fn mixed_group() -> List<Edit> {
  [
    Edit { key: 1, value: :int(-1) },
    Edit { key: 2, value: none },
    Edit { key: 3, value: :text("new") },
  ]
}

// Returns a chip whose sectors are all full, so that `mixed_group` has to reclaim one.
pub fn chip_due_for_reclaim(sector_count: Int) -> Chip {
  var chip = Chip.new(sector_count, sector_size)
  with Flash = edit chip {
    var settings = Settings.format(max_group_size)
    settings.save_group([:set(1, :int(1)), :set(2, :flag(true))])
    for n in 0..sector_count * 6 - 8 { settings.save(4, :int(n)) }
  }

  chip
}

// The first two versions wrote these to save setting 1 as 1, and then as 2.
pub const older_sectors: [(Str, Str)] = [
  (
    "ff46533180000000020001000000000000000000dfa72495",
    "f00100082033fde70100000000000000fc01000820e377bd0200000000000000",
  ),
  (
    "ff465332800000000200010000000000000000005bfcbec6",
    "800100082033fde70100000000000000e001000820e377bd0200000000000000",
  ),
]
