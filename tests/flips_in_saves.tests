// Bits that flip while a save is running, which is when writes to their neighbors disturb them. A
// save looks at a setting more than once, and mustn't count on finding it the same.

import flashsettings { Settings, Unreadable, Unusable }
import flashsettings/flash { ChipFailed, Flash, Geometry }
import flashsettings/simulated { Chip }
import ./helpers/calls { contents_at_startup, load, save }
import ./helpers/chips { max_group_size, sector_size }
import ./helpers/model { Edit, Model, range_removal }

// Lets some reads, writes and erases through to the chip, and flips a bit before the next.
type LateFlip { chip: Chip, calls_left: Int, address: Size, mask: u8 }

fn LateFlip.count_call(edit self) {
  if @calls_left == 0 { @chip.flip_bits(@address, @mask) }
  @calls_left -= 1
}

LateFlip is Flash {
  fn geometry(self) -> Geometry {
    Geometry { sector_count: @chip.erase_counts.size, sector_size }
  }

  fn read(edit self, sector: Size, offset: Size, edit into: [u8]) fails ChipFailed {
    @count_call()
    with Flash = edit @chip { Flash.read(sector, offset, edit into) }
  }

  fn program(edit self, sector: Size, offset: Size, bytes: [u8]) fails ChipFailed {
    @count_call()

    // No save can know of a bit that was cleared after its last look. It stays clear, as it would
    // on a real chip, where `Chip` would panic.
    var sent = copy bytes
    if edit sent.get(@address - sector * sector_size - offset) is some(byte) {
      byte &= @chip.bytes[@address] | ~@mask
    }

    with Flash = edit @chip { Flash.program(sector, offset, sent) }
  }

  fn erase(edit self, sector: Size) fails ChipFailed {
    @count_call()
    with Flash = edit @chip { Flash.erase(sector) }
  }
}

// Setting 1 is the first record, so this is where its value is.
const first_value = 32

test "a value that's damaged during a save doesn't push the group past its sector" {
  var chip = Chip.new(2, sector_size)
  var settings = with Flash = edit chip { Settings.format(max_group_size) }
  with Flash = edit chip {
    settings.save(1, :int(1))
    for n in 0..4 { settings.save(2, :int(n)) }  // This leaves room for one more.
  }

  var flip = LateFlip { chip, calls_left: each(0..19), address: first_value, mask: 0x04 }
  with Flash = edit flip {
    var expected = 9
    settings.save_group([:set(2, :int(9)), :set(1, :int(1))]) catch ChipFailed {} { expected = 3 }
    expect settings.get_int(2) == expected
  }
}

test "a value that's damaged after its group is written isn't removed" {
  var chip = Chip.new(2, sector_size)
  var settings = with Flash = edit chip { Settings.format(max_group_size) }
  with Flash = edit chip { settings.save_group([:set(1, :int(1)), :set(2, :int(2))]) }

  // The bit flips just before the commit.
  with Flash = LateFlip { chip, calls_left: 11, address: first_value, mask: 0x04 } {
    settings.save_group([:set(1, :int(1)), :set(2, :int(9))])
    if each(true, false) { settings = Settings.open(max_group_size) }
    expect settings.get_int(1) fails Unreadable.damaged_value
    expect settings.get_int(2) == 9
  }
}

test "a commit that doesn't stick leaves the group old" {
  var chip = Chip.new(2, sector_size)
  var settings = with Flash = edit chip { Settings.format(max_group_size) }
  with Flash = edit chip { settings.save(1, :int(1)) }

  // The eighth call commits the group, whose status follows the first value.
  with Flash = LateFlip { chip, calls_left: 8, address: first_value + 8, mask: each(0x03, 0x07) } {
    expect settings.save(1, :int(2)) fails ChipFailed {}
    expect settings.get_int(1) == 1 and settings.used_size() == 16
  }
}

test "a commit that doesn't stick leaves a range's settings as they were" {
  var chip = Chip.new(2, sector_size)
  var settings = with Flash = edit chip { Settings.format(max_group_size) }
  with Flash = edit chip { settings.save(1, :int(1)) }

  // The seventh call commits the removal.
  with Flash = LateFlip { chip, calls_left: 7, address: first_value + 8, mask: each(0x03, 0x07) } {
    expect settings.remove_range(0, 9) fails ChipFailed {}
    expect settings.get_int(1) == 1 and settings.used_size() == 16
  }
}

test "a range's removal that meets damage after its commit is finished by a repair" {
  var chip = Chip.new(2, sector_size)
  var settings = with Flash = edit chip { Settings.format(max_group_size) }
  with Flash = edit chip {
    for n in 1..=3 { settings.save(u16(n), :int(n)) }
  }

  // The ninth call commits the removal, and then a bit flips in the header of setting 2.
  with Flash = LateFlip { chip, calls_left: 9, address: first_value + 9, mask: 0x01 } {
    expect settings.remove_range(1, 2) fails Unusable.damaged
    settings = Settings.repair(max_group_size)
    expect settings.get_int(1) is none and settings.get_int(2) is none and settings.get_int(3) == 3
  }
}

// Whether the size, and each setting that isn't reported as damaged, fit one of these outcomes.
fn agrees_with_one_of(edit settings: Settings, outcomes: [Model]) -> Bool {
  size = settings.used_size() catch Unusable.damaged { return true }
  var possible = outcomes.filter(model => model.used_size() == size)
  for key in u16(1)..=4 {
    found = load(edit settings, key) catch e {
      expect e is Unreadable.damaged_value | Unusable.damaged
      continue
    }

    possible.retain(model => model.contents.get(key) == found)
  }

  not possible.is_empty()
}

fn expect_no_wrong_answer_after_flip(
  edit flip: LateFlip,
  was_flipped: Bool,
  before: Model,
  edits: [Edit],
) {
  var after = copy before
  expect after.save(edits) is none
  var outcomes: List<Model> = [after]
  var settings = with Flash = edit flip.chip { Settings.open(max_group_size) }
  if was_flipped { flip.chip.flip_bits(flip.address, flip.mask) }
  with Flash = edit flip {
    refusal = save(edit settings, edits) catch e {
      expect e is ChipFailed {} | Unusable.damaged
      outcomes.push(before)
      none
    }

    expect refusal is none
  }

  with Flash = edit flip.chip {
    expect agrees_with_one_of(edit settings, outcomes)
    settings = Settings.open(max_group_size) catch Unusable.damaged { return }
    expect agrees_with_one_of(edit settings, outcomes)
  }
}

test "a bit that flips, or flips back, at any point of a save gives no wrong answer" {
  set_time_limit(120s)
  var chip = Chip.new(2, sector_size)
  with Flash = edit chip {
    var settings = Settings.format(max_group_size)
    settings.save_group([:set(1, :text("same")), :set(2, :text("old")), :set(3, :flag(true))])

    // With three more, the group has to reclaim the sector.
    for n in 0..each(0, 3) { settings.save(3, :int(n)) }
  }

  contents = contents_at_startup(edit chip, max_group_size)
  before = Model { ..Model.new(2, sector_size, max_group_size), contents }
  group: List<Edit> = [
    Edit { key: 1, value: :text("same") },
    Edit { key: 2, value: :text("newer") },
    Edit { key: 3, value: none },
    Edit { key: 4, value: :flag(true) },
  ]
  edits = each(group, range_removal(2, 4))
  was_flipped = each(false, true)
  for address in 0..chip.bytes.size {
    // Each byte is tried before each call, until the save runs out of them. The bits take turns.
    var calls = 0
    loop {
      mask = u8(1) << ((address + calls) % 8)
      var flip = LateFlip { chip, calls_left: calls, address, mask }
      expect_no_wrong_answer_after_flip(edit flip, was_flipped, before, edits)
      if flip.calls_left >= 0 { break }
      calls += 1
    }
  }
}
