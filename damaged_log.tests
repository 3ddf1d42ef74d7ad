import ./flashsettings { Settings }
import ./simulated { Chip }

// Each save has a new value, and six fill a sector.
fn chip_after_saving(keys: [u16]) -> Chip {
  var chip = Chip.new(4, 128)
  with Flash = edit chip {
    var settings = Settings.format()
    for n, key in keys { settings.save(key, :int(n)) }
  }

  chip
}

// Returns the addresses of the records that are current.
fn kept(chip: Chip, allow_loss: Bool = false) -> List<Int> {
  with Flash = copy chip {
    log = DamagedLog.of(Ring.open(Flash.geometry()), is_headless: false, allow_loss: allow_loss)
    var addresses = List<Int>()
    for age in reverse 0..log.ring.used {
      for verdict in log.verdicts(age) {
        :current(found) = verdict else continue
        addresses.push(found.record.sector * 128 + found.record.offset)
      }
    }

    addresses
  }
}

test "each key's last record is current, whatever bit of a status flips" {
  // Keys 1 and 32 share a slot.
  var chip = chip_after_saving([1, 32, 2, 1, 3, 4, 2])
  chip.flip_bits(each(24, 40, 56, 72, 152), u8(1) << each(0..8))
  expect kept(chip) == [40, 72, 88, 104, 152]
}

test "a replaced value isn't current, even if its status is live again" {
  var chip = chip_after_saving([1, 1])
  chip.flip_bits(24, 0x60)
  expect kept(chip) == [40]
}

test "a doubtful value isn't kept if damage may be hiding its replacement" {
  var chip = chip_after_saving([1, 2, 1])
  chip.flip_bits(24, 0x40)
  chip.flip_bits(57, 0xff)
  expect kept(chip) fails Unusable.damaged
  expect kept(chip, allow_loss: true) == [40]
}

test "a status doesn't pass for a torn commit if its group has retired a value" {
  var chip = chip_after_saving([1, 2, 1])
  chip.flip_bits(56, 0x16)
  expect kept(chip) fails Unusable.damaged
  expect kept(chip, allow_loss: true) == [40]
}
