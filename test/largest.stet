// Runs the most keys and the most sectors that the format allows through a reclaim, a restart, a
// repair and the removal of a range, and the most sectors through a first start and a cut format.

import flashsettings { Change, Settings, Unusable }
import flashsettings/flash { ChipFailed, Flash }
import flashsettings/simulated { Chip }

fn confirm(holds: Bool, what: Str) {
  if not holds { panic("expected {what}") }
}

// Only one sector is spare, so at least one of these flips is in a header that startup needs.
fn repair_flipped_bit(edit chip: Chip, sector_size: Size) -> Settings {
  for sector in 0..2 { chip.flip_bits(sector * sector_size + 12, 0x01) }
  before = chip.usage.erases
  settings = with Flash = edit chip { Settings.repair() }
  confirm(chip.usage.erases - before == chip.erase_counts.size - 1, "one round of reclaims")
  settings
}

fn every_key() {
  var chip = Chip.new(3, 1 << 20)
  with Flash = edit chip {
    var settings = Settings.format()
    for first in 0..0x10000 by 32 {
      settings.save_group(List.filled_by(32, n => Change.set(u16(first + n), :int(first + n))))
    }

    for n in 0..600 {
      settings.save(0, :bytes([u8.wrap(n); flashsettings.max_value_size]))
    }

    settings = Settings.open()
    confirm(settings.used_size() == 0xffff * 16 + 8 + 4095, "every setting to be counted")
    for key in 1..0x10000 by 1057 { confirm(settings.get_int(u16(key)) == key, "a key's value") }
  }

  confirm(chip.erase_counts.all(count => count > 1), "every sector to have been reclaimed")
  var repaired = repair_flipped_bit(edit chip, 1 << 20)
  with Flash = edit chip {
    confirm(repaired.used_size() == 0xffff * 16 + 8 + 4095, "every setting to be kept")
    for key in 1..0x10000 by 1057 { confirm(repaired.get_int(u16(key)) == key, "a kept value") }
    confirm(repaired.remove_range(0, 0xffff) == 0x10000, "every setting to be removed")
  }

  repaired = repair_flipped_bit(edit chip, 1 << 20)
  with Flash = edit chip { confirm(repaired.used_size() == 0, "none to come back") }
}

fn every_sector() {
  var chip = Chip.new(0xffff, 128)
  with Flash = edit chip {
    var settings = Settings.repair() catch Unusable.unformatted { Settings.format() }
    settings.save(1, :int(-1))
    for n in 0..400_000 { settings.save(2, :int(n)) }
    settings = Settings.open()
    confirm(settings.get_int(1) == -1 and settings.get_int(2) == 399_999, "both values")
  }

  confirm(chip.erase_counts.all(count => count > 1), "every sector to have been reclaimed")
  var repaired = repair_flipped_bit(edit chip, 128)
  with Flash = edit chip {
    confirm(repaired.get_int(1) == -1 and repaired.get_int(2) == 399_999, "both to be kept")
    confirm(repaired.remove_range(2, 0xffff) == 1, "one to be removed")
    repaired = Settings.open()
    confirm(repaired.get_int(1) == -1 and repaired.get_int(2) is none, "the other to be left")
  }

  chip.cut_power_after(1000)
  with Flash = edit chip {
    _ = Settings.format() catch ChipFailed {} {}
  }

  chip.restore_power()
  with Flash = edit chip {
    repaired = Settings.repair()
    repaired.save(3, :int(3))
    confirm(repaired.used_size() == 16, "the format to have taken effect")
  }

  confirm(chip.bytes.count(byte => byte != flash.erased) <= 24 + 16, "the save to have finished it")
}

fn main() {
  every_key()
  every_sector()
}
