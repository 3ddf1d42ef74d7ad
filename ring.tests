import ./simulated { Chip, Tear }

fn turn(edit ring: Ring) {
  ring.start_turn()
  ring.finish_turn()
}

fn chip_after_turns(sector_count: flash.SectorCount, turns: Size) -> Chip {
  var chip = Chip.new(sector_count, 128)
  with Flash = edit chip {
    var ring = Ring.format(Flash.geometry())
    for _ in 0..turns { turn(edit ring) }
  }

  chip
}

test "a blank chip isn't taken for an empty ring" with Flash = Chip.new(3, 128) {
  expect Ring.open(Flash.geometry()) fails Unusable.unformatted
}

test "the head goes round, and startup finds it" with Flash = Chip.new(4, 128) {
  var ring = Ring.format(Flash.geometry())
  expected: List<(Size, Size?)> = [(0, none), (1, none), (2, 0), (3, 1), (0, 2), (1, 3), (2, 0)]
  for (head, oldest) in expected {
    expect ring.head == head and ring.due_for_reclaim() == oldest
    expect Ring.open(Flash.geometry()) == ring
    turn(edit ring)
  }
}

test "an interrupted turn is either noticed or complete" {
  count = each(2, 3)
  turns = each(0..5)
  operations = each(0..4)
  tear = each(Tear.all)
  var chip = chip_after_turns(count, turns)
  chip.cut_power_after(operations, tear)
  with Flash = edit chip {
    var ring = Ring.open(Flash.geometry())
    expect turn(edit ring) fails ChipFailed {}
  }

  chip.restore_power()
  with Flash = edit chip {
    var ring = Ring.open(Flash.geometry())
    has_turned = ring.sequence == turns + 1
    expect has_turned or ring.sequence == turns
    if operations < 2 { expect not has_turned }
    if operations > 2 { expect has_turned }
    if operations > 0 { expect ring.is_turning() != has_turned }
    if not has_turned { turn(edit ring) }
    expect ring.head == (turns + 1) % count and Ring.open(Flash.geometry()) == ring
  }

  (marked, bits) = if turns + 2 < count {
    (turns, Mark.followed.bits)
  } else {
    ((turns + 2) % count, Mark.emptied.bits)
  }

  expect (chip.bytes[marked * 128] & bits) == 0
}

test "a lost header is reported, whichever sector in use it's in" {
  var chip = chip_after_turns(4, 6)
  chip.flip_bits(each(0, 1, 2) * 128 + each(1..24), 0x10)
  with Flash = edit chip { expect Ring.open(Flash.geometry()) fails Unusable.damaged }
}

test "a head that's been wiped out is reported, even during the erase that follows" {
  count = each(3, 4)
  turns = each(1..7)
  var chip = chip_after_turns(count, turns)
  head = turns % count * 128
  spare = (turns + 1) % count * 128

  // An erase of the spare may have reached only its status.
  if each(false, true) { chip.flip_bits(spare, ~chip.bytes[spare]) }
  fill = each(u8(0), erased)
  for address in head..head + 128 { chip.flip_bits(address, chip.bytes[address] ^ fill) }
  with Flash = edit chip { expect Ring.open(Flash.geometry()) fails Unusable.damaged }
}

test "one flipped bit doesn't pass for a mark" {
  count = each(2, 3, 4)
  turns = each(0..6)
  var chip = chip_after_turns(count, turns)
  chip.flip_bits(each(0..count) * 128, u8(1) << each(0..8))
  with Flash = edit chip { expect Ring.open(Flash.geometry()).sequence == turns }
}

test "a ring of another geometry is reported, until it's formatted" {
  image = chip_after_turns(4, 5).bytes
  with Flash = Chip.new(2, 256) {
    for sector in 0..2 { Flash.program(sector, 0, image.chunk(sector, 256)) }
    expect Ring.open(Flash.geometry()) fails Unusable.wrong_geometry
    ring = Ring.format(Flash.geometry())
    expect Ring.open(Flash.geometry()) == ring
  }
}

test "a sector that's out of sequence is reported" {
  stale = chip_after_turns(4, 1).bytes
  with Flash = chip_after_turns(4, 6) {
    Flash.erase(1)
    Flash.program(1, 0, stale.chunk(1, 128))
    expect Ring.open(Flash.geometry()) fails Unusable.damaged
  }
}

// The erase of the old head sets its status bits again, and leaves the rest of its header.
fn chip_with_reopened_spare(reopened_bits: u8) -> Chip {
  var chip = chip_after_turns(2, 1)
  chip.cut_power_after(1, :nothing)
  with Flash = edit chip {
    var ring = Ring.open(Flash.geometry())
    expect ring.start_turn() fails ChipFailed {}
  }

  chip.restore_power()
  chip.flip_bits(0, reopened_bits)
  chip
}

test "startup doesn't mark a half-erased spare whose header has survived" {
  var chip = chip_with_reopened_spare(Mark.emptied.bits)
  with Flash = edit chip { expect Ring.open(Flash.geometry()).is_turning() }
}

test "a half-erased spare doesn't pass for a head whose header is lost" {
  var chip =
    chip_with_reopened_spare(each(Mark.emptied.bits, Mark.emptied.bits | Mark.turning.bits))
  chip.flip_bits(128 + each(1..24), each(0x01, 0xff))
  with Flash = edit chip {
    expect Ring.open(Flash.geometry()) fails Unusable.damaged
    ring = Ring.format(Flash.geometry())
    expect Ring.open(Flash.geometry()).sequence == ring.sequence
  }
}

test "a half-erased spare isn't marked, even if the head has lost its mark" {
  var chip = chip_with_reopened_spare(Mark.emptied.bits | Mark.turning.bits)
  chip.flip_bits(128, Mark.sealed.bits)
  with Flash = edit chip { expect Ring.open(Flash.geometry()).head == 1 }
}

test "a format doesn't mark a half-erased spare that passes for a lost head" {
  var chip = chip_after_turns(3, 0)
  chip.cut_power_after(3, :nothing)
  with Flash = edit chip {
    // One turn stops a byte short of its header's end, and the next in its erase.
    var ring = Ring.open(Flash.geometry())
    ring.start_turn()
    Flash.program(1, 0, ring.after_turn().header_bytes()[..header_size - 1])
    expect ring.start_turn() fails ChipFailed {}
  }

  chip.restore_power()
  chip.flip_bits(128, Mark.confirmed.bits)
  with Flash = edit chip {
    ring = Ring.format(Flash.geometry())
    expect Ring.open(Flash.geometry()).sequence == ring.sequence
  }
}

test "an erase that sets one bit of the spare's header doesn't pass for damage" {
  var chip = chip_with_reopened_spare(0)
  address = each(1..24)
  chip.flip_bits(address, ~chip.bytes[address] & u8(1) << each(0..8))
  with Flash = edit chip { expect Ring.open(Flash.geometry()).head == 1 }
}

test "an interrupted format erases the old head last" {
  var chip = chip_after_turns(4, 6)
  chip.cut_power_after(each(4..7), :nothing)
  with Flash = edit chip { expect Ring.format(Flash.geometry()) fails ChipFailed {} }
  chip.restore_power()
  with Flash = edit chip { expect read_header(2)?.sequence == 6 }
}

test "a ring that opens after an interrupted format goes on opening, whatever was damaged before" {
  count = each(2, 3, 4)
  var chip = chip_after_turns(count, each(0..=count))
  if each(false, true) {
    with Flash = edit chip { _ = Ring.format(Flash.geometry()) }
  }

  chip.flip_bits(each(0..count) * 128 + 1, 0x01)
  chip.cut_power_after(each(0..count + 3), each(Tear.all))
  with Flash = edit chip {
    _ = Ring.format(Flash.geometry()) catch ChipFailed {} {}
  }

  chip.restore_power()
  with Flash = edit chip {
    var ring = Ring.open(Flash.geometry()) catch Unusable(_) { Ring.format(Flash.geometry()) }
    ring.finish_format()
    for _ in 0..count {
      turn(edit ring)
      expect Ring.open(Flash.geometry()) == ring
    }
  }
}

test "the ring is recovered through a flipped bit in any header" {
  count = each(2, 3, 4)
  turns = each(0..6)
  healthy = chip_after_turns(count, turns)
  for sector in 0..count {
    for bit in 0..8 * header_size {
      var chip = copy healthy
      chip.flip_bits(sector * 128 + bit / 8, u8(1) << (bit % 8))
      with Flash = edit chip {
        expect recover(Flash.geometry()) is some(:current(ring))
          and ring.sequence == turns
          and ring.is_whole()
      }
    }
  }
}

test "a header that's a bit short isn't recovered, since an erase may have followed it" {
  with Flash = chip_after_turns(each(2, 3), each(0..4)) {
    var ring = Ring.open(Flash.geometry())
    ring.start_turn()
    var bytes = ring.after_turn().header_bytes()
    bytes[1] |= 0x01
    Flash.program(ring.spare(), 0, bytes)
    expect recover(Flash.geometry()) == :current(ring)
  }
}

test "a head that's been wiped out leaves the ring headless" {
  count = each(2, 3, 4)
  turns = each(1..7)
  var chip = chip_after_turns(count, turns)
  head = turns % count * 128
  for address in head..head + 128 { chip.flip_bits(address, chip.bytes[address]) }
  with Flash = edit chip {
    expect recover(Flash.geometry()) is some(:headless(ring)) and ring.sequence == turns - 1
  }
}

test "startup marks a sector as emptied even if a bit of its header has flipped" {
  var chip = chip_after_turns(2, 1)
  chip.flip_bits(0, Mark.emptied.bits)
  chip.flip_bits(5, 0x01)
  with Flash = edit chip { _ = Ring.open(Flash.geometry()) }
  expect (chip.bytes[0] & Mark.emptied.bits) == 0
}

// Chips in the field hold these bytes, so they mustn't change.
test "a sector's header has the documented layout" {
  chip = chip_after_turns(3, 1)
  expect chip.bytes[0] == 0xe0
  expect chip.bytes[128..128 + header_size] == [
    0xff, 0x46, 0x53, 0x33, 0x80, 0x00, 0x00, 0x00, 0x03, 0x00, 0x02, 0x00, 0x01, 0x00, 0x00, 0x00,
    0x00, 0x00, 0x00, 0x00, 0xea, 0xc0, 0x20, 0xfd,
  ]
}
