test "a write clears bits, and an erase sets those of one sector" {
  var chip = Chip.new(2, 128), seen = [u8(0); 3]
  with Flash = edit chip {
    Flash.program(0, 5, [0xf0, 0x0f])
    Flash.program(0, 5, [0x30])
    Flash.program(1, 0, [0])
    Flash.erase(1)
    Flash.read(0, 5, edit seen)
  }

  expect seen == [0x30, 0x0f, 0xff]
  expect chip.bytes[128..].all(byte => byte == 0xff)
  expect chip.erase_counts == [0, 1]
  expect chip.usage
    == Usage { reads: 1, bytes_read: 3, programs: 3, bytes_programmed: 4, erases: 1 }
}

test "nothing works between a power cut and its end" {
  var chip = Chip.new(2, 128), seen = [u8(0); 3]
  chip.cut_power_after(1, :nothing)
  with Flash = edit chip {
    Flash.program(0, 0, [1])
    expect Flash.program(0, 1, [2]) fails ChipFailed {}
    expect Flash.program(0, 2, [3]) fails ChipFailed {}
    expect Flash.erase(0) fails ChipFailed {}
    expect Flash.read(0, 0, edit seen) fails ChipFailed {}
  }

  chip.restore_power()
  with Flash = edit chip { Flash.read(0, 0, edit seen) }
  expect seen == [1, 0xff, 0xff]
}

test "a torn write clears only bits that it was asked to" (tear: Tear, seed: Int) {
  var chip = Chip.new(2, 128, seed)
  chip.cut_power_after(0, tear)
  with Flash = edit chip {
    expect Flash.program(0, 0, [u8(0x0f); 64]) fails ChipFailed {}
  }

  expect chip.bytes[..64].all(byte => (byte & 0x0f) == 0x0f)
  expect chip.bytes[64..].all(byte => byte == 0xff)
  if tear is :everything { expect chip.bytes[..64].all(byte => byte == 0x0f) }
  if tear is :some_bits {
    expect chip.bytes[..64].any(byte => byte != 0x0f and byte != 0xff)
  }
}

test "a torn erase spoils only its own sector" (tear: Tear, seed: Int) {
  var chip = Chip.new(2, 128, seed)
  chip.cut_power_after(2, tear)
  with Flash = edit chip {
    for sector in 0..2 { Flash.program(sector, 0, [u8(0x55); 128]) }
    expect Flash.erase(1) fails ChipFailed {}
  }

  expect chip.bytes[..128].all(byte => byte == 0x55)
  expect chip.bytes[128..].any(byte => (byte & 0x55) != 0x55) == (tear is :noise)
}
