import bytes as memory
import ./simulated { Chip, Tear }
import ./writer

fn writes() -> Int { Flash.program.calls.size + Flash.erase.calls.size }

test "each type is read back, and isn't taken for another" with Flash = Chip.new(2, 512) {
  var settings = Settings.format(), buffer = [u8(0); 16]
  settings.save_group([
    :set(0, :flag(true)),
    :set(1, :int(-5)),
    :set(2, :float(0.25)),
    :set(3, :text("café")),
    :set(0xffff, :bytes([0xff, 0])),
    :set(5, :text("")),
  ])

  expect settings.get_flag(0) == true and settings.get_int(1) == -5
  expect settings.get_float(2) == 0.25
  expect settings.get_text(3, edit buffer) == 5 and buffer[..5].utf8() == "café"
  expect settings.get_bytes(0xffff, edit buffer) == 2 and buffer[..2] is [0xff, 0]
  expect settings.get_text(5, edit buffer) == 0
  expect settings.get_int(6) is none
  expect settings.get_float(1) fails Unreadable.wrong_type
  expect settings.get_int(3) fails Unreadable.wrong_type
  expect settings.get_text(3, edit buffer[..4]) fails Unreadable.needs_buffer_of(5)
}

test "a value that hasn't changed isn't written" with Flash = Chip.new(2, 512) {
  var settings = Settings.format()
  settings.save_group([:set(1, :int(7)), :set(2, :float(0.0 / 0.0)), :set(3, :text("same"))])
  before = writes()
  settings.save_group([:set(1, :int(7)), :set(2, :float(0.0 / 0.0)), :set(3, :text("same"))])
  settings.save_group([:set(1, :int(8)), :set(1, :int(7))])
  settings.save_group([])
  settings.remove(4)
  expect writes() == before
}

test "a change is saved, even if it looks like none" with Flash = Chip.new(2, 512) {
  var settings = Settings.format(), buffer = [u8(0); 16]
  settings.save_group([:set(1, :float(0.0)), :set(2, :text("a")), :set(3, :bytes([0, 0, 0]))])
  twin: [u8] = [0x11, 0x08, 0x01]  // This differs from zeros by the checksum's polynomial.
  expect record.checksum(twin) == record.checksum([0, 0, 0])
  settings.save_group([:set(1, :float(-0.0)), :set(2, :bytes("a")), :set(3, :bytes(twin))])
  expect settings.get_float(1)?.bits() == 1 << 63
  expect settings.get_bytes(2, edit buffer) == 1
  expect settings.get_bytes(3, edit buffer) == 3 and buffer[..3] == twin
}

test "a full chip refuses more, but takes replacements and removals" with Flash = Chip.new(3, 152) {
  var settings = Settings.format()
  expect settings.max_group_size() == 32 and settings.capacity() == 2 * 96
  for key in 0..12 { settings.save(u16(key), :int(0)) }
  expect settings.used_size() == settings.capacity()
  before = writes()
  expect settings.save_group([:set(0, :int(1)), :set(12, :flag(true))]) fails Refusal.full
  expect writes() == before and settings.get_int(0) == 0

  for n in 1..=60 {
    settings.save_group([:set(u16(n % 6), :int(n)), :set(11, :int(n))])
  }

  settings.save_group([:set(12, :int(1)), :remove(7)])
  expect settings.get_int(0) == 60 and settings.get_int(7) is none and settings.get_int(12) == 1
}

test "the largest value and group are taken, and no larger" with Flash = Chip.new(2, 16_384) {
  var settings = Settings.format(max_group_size: 4111), buffer = [u8(0); 4095]
  bytes = List.filled_by(4096, i => u8.wrap(i * 7))
  largest = Change.set(1, :bytes(bytes[..4095]))
  before = writes()
  expect settings.save(1, :bytes(bytes)) fails Refusal.value_too_large
  expect settings.save_group([largest, :set(2, :flag(true))]) fails Refusal.group_too_large
  expect writes() == before
  settings.save_group([largest, :set(2, :text(""))])
  expect settings.get_bytes(1, edit buffer) == 4095 and buffer[..] == bytes[..4095]
}

test "a useless group size is refused before anything is erased" with Flash = Chip.new(2, 128) {
  size = each(0, 8, 104, 5000)
  expect Settings.format(size) fails Refusal.bad_max_group_size
  expect Settings.open(size) fails Refusal.bad_max_group_size
  expect writes() == 0
}

test "sectors wear evenly, even if most values never change" {
  var chip = Chip.new(5, 256)
  with Flash = edit chip {
    var settings = Settings.format()
    for key in 0..30 { settings.save(u16(key), :int(key)) }
    for n in 0..500 { settings.save(0, :int(n)) }
  }

  expect (try chip.erase_counts.min()) >= 10
  expect (try chip.erase_counts.max()) - (try chip.erase_counts.min()) <= 1
}

test "a restart finds the settings, and goes on where it left off" with Flash = Chip.new(3, 256) {
  expect Settings.open() fails Unusable.unformatted
  var settings = Settings.format()
  for n in 0..40 {
    settings.save(u16(n % 5), :int(n))
    before = writes()
    var restarted = Settings.open()
    expect restarted.used_size() == settings.used_size() and writes() == before
    settings = restarted
    expect settings.get_int(u16(n % 5)) == n
  }

  // Formatting erases three sectors. Each holds 14 saves, so there have been only two turns.
  expect Flash.erase.calls.size == 3 + 2
}

test "the group size can be changed, if the settings still fit" with Flash = Chip.new(2, 152) {
  var settings = Settings.format()
  for key in 0..4 { settings.save(u16(key), :int(key)) }
  expect Settings.open(max_group_size: 65) fails Refusal.full
  settings = Settings.open(max_group_size: 64)
  settings.save_group(List.filled_by(4, key => Change.set(u16(key), :int(9))))
  expect settings.get_int(3) == 9
}

test "startup names the sector that was being moved, and the next save moves it" {
  var chip = Chip.new(3, 152)
  with Flash = edit chip {
    var settings = Settings.format()
    for n in 0..16 { settings.save(u16(min(n, 4)), :int(n)) }  // This fills sectors 0 and 1.
    expect settings.interrupted_move() is none
  }

  // The first mark, the erase and half of the copying get done.
  chip.cut_power_after(3, each(Tear.all))
  with Flash = edit chip {
    var settings = Settings.open()
    expect settings.save(4, :int(99)) fails ChipFailed {}
  }

  chip.restore_power()
  with Flash = edit chip {
    var settings = Settings.open()
    expect settings.interrupted_move() == 0
    expect settings.get_int(3) == 3 and settings.get_int(4) == 15
    settings.save(4, :int(99))
    expect settings.interrupted_move() is none
    expect settings.get_int(3) == 3 and settings.get_int(4) == 99
  }
}

test "any call after a failed save finds out how it ended" {
  var chip = Chip.new(4, 4096)
  var settings = with Flash = edit chip { Settings.format() }
  tear = each(Tear.nothing, Tear.everything)
  chip.cut_power_after(1, tear)  // The second write is the commit.
  with Flash = edit chip {
    expect settings.save(1, :int(1)) fails ChipFailed {}
    expect settings.used_size() fails ChipFailed {}
  }

  chip.restore_power()
  with Flash = edit chip {
    expect settings.used_size() == if tear is :nothing { 0 } else { 16 }
  }
}

test "a move that finished as the power failed isn't reported as interrupted" {
  var chip = Chip.new(2, 128)
  var settings = with Flash = edit chip { Settings.format() }
  with Flash = edit chip {
    for n in 0..6 { settings.save(1, :int(n)) }
  }

  tear = each(Tear.nothing, Tear.everything)
  chip.cut_power_after(3, tear)  // The fourth operation writes the new header.
  with Flash = edit chip { expect settings.save(1, :int(6)) fails ChipFailed {} }
  chip.restore_power()
  expected: Size? = if tear is :nothing { 0 } else { none }
  with Flash = edit chip { expect settings.interrupted_move() == expected }
}

test "a setting that was used lately is read without a search" with Flash = Chip.new(4, 1024) {
  var settings = Settings.format()
  for n in 0..500 { settings.save(u16(n % 32), :int(n)) }
  if each(false, true) { settings = Settings.open() }
  before = Flash.read.calls.size
  for key in 0..32 { expect settings.get_int(u16(key)) is not none }
  expect Flash.read.calls.size == before + 32 * 2  // That's a header and a value for each.
}

test "a group may have more changes than there are hints" with Flash = Chip.new(3, 8192) {
  var settings = Settings.format()
  stride = each(1, 33, 512)
  for round in 1..=16 {
    // Every third value stays the same, and each round removes one.
    settings.save_group(List.filled_by(100, n => {
      key = u16(n * stride)
      if n == round {
        Change.remove(key)
      } else {
        :set(key, :int(if n % 3 == 0 { n } else { round }))
      }
    }))

    for n in 0..100 {
      expected: Int? = if n == round { none } else if n % 3 == 0 { n } else { round }
      expect settings.get_int(u16(n * stride)) == expected
    }
  }

  expect settings.used_size() == 99 * 16
  settings = Settings.open()
  expect settings.used_size() == 99 * 16
}

fn save_hundred(edit settings: Settings, value: Int) {
  settings.save_group(List.filled_by(100, key => Change.set(u16(key), :int(value))))
}

test "startup finishes a large group in a few passes" {
  var chip = Chip.new(2, 8192)
  with Flash = edit chip {
    var settings = Settings.format()
    save_hundred(edit settings, 1)
  }

  chip.cut_power_after(100 * 16 / writer.buffer_size + 1)  // That's the records and the commit.
  with Flash = edit chip {
    var settings = Settings.open()
    expect save_hundred(edit settings, 2) fails ChipFailed {}
  }

  chip.restore_power()
  before = chip.usage.reads
  var settings = with Flash = edit chip { Settings.open() }
  expect chip.usage.reads - before < 1500  // A pass for each key would take over 10,000.
  with Flash = edit chip {
    expect settings.used_size() == 100 * 16
    for key in 0..100 { expect settings.get_int(u16(key)) == 2 }
  }
}

test "the state is under 400 bytes, whatever the chip holds" {
  with Flash = Chip.new(each(2, 64), each(128, 4096)) {
    var settings = Settings.format()
    size = memory.memory_size(settings) else panic("the state can be measured")
    expect size < 400
    for key in 0..min(200, settings.capacity() / 16) { settings.save(u16(key), :int(key)) }
    expect memory.memory_size(settings) == size and memory.memory_size(Settings.open()) == size
  }
}

expect writer.buffer_size == 32  // README.md gives this too.

test "a chip that holds too much after a failed save is reported" {
  var chip = Chip.new(2, 128)
  var settings = with Flash = edit chip { Settings.format() }
  chip.cut_power_after(0, :nothing)
  with Flash = edit chip { expect settings.save(0, :int(0)) fails ChipFailed {} }
  chip.restore_power()
  with Flash = edit chip {
    var other = Settings.open(max_group_size: 16)  // This leaves it more capacity.
    for key in 0..5 { other.save(u16(key), :int(key)) }
    expect settings.used_size() fails Unusable.damaged
  }
}

test "a chip that holds too large a setting after a failed save is reported" {
  var chip = Chip.new(2, 128)
  var settings = with Flash = edit chip { Settings.format(max_group_size: 16) }
  chip.cut_power_after(0, :nothing)
  with Flash = edit chip { expect settings.save(0, :int(0)) fails ChipFailed {} }
  chip.restore_power()
  with Flash = edit chip {
    var other = Settings.format(max_group_size: 17)
    other.save(0, :text("nine long"))
    expect settings.used_size() fails Unusable.damaged
  }
}

test "a value of no type is reported, even if its checksum is right" with Flash = Chip.new(2, 128) {
  _ = Settings.format()
  checksum = record.checksum([2])
  header = record.Header { status: :applied, key: 1, kind: :flag, size: 1, checksum }
  Flash.program(0, 24, concat([header.encode().le_bytes(), [2]]))
  var settings = Settings.open()
  expect settings.get_flag(1) fails Unreadable.damaged_value
}

test "a group size that would strand a setting is refused" with Flash = Chip.new(4, 4096) {
  var settings = Settings.format(), buffer = [u8(0); 500]
  settings.save(1, :bytes([1; 500]))
  before = writes()
  expect Settings.open(each(100, 507)) fails Refusal.bad_max_group_size
  expect writes() == before

  settings = Settings.open(508)
  expect settings.get_bytes(1, edit buffer) == 500 and buffer == [1; 500]
  expect settings.capacity() == 10_692
  settings.save(1, :bytes([2; 500]))
  expect settings.get_bytes(1, edit buffer) == 500 and buffer == [2; 500]
}

test "a value that's been replaced doesn't limit the group size" with Flash = Chip.new(4, 4096) {
  var settings = Settings.format()
  settings.save(1, :bytes([1; 500]))
  settings.save(1, :int(7))
  settings = Settings.open(100)
  expect settings.get_int(1) == 7 and settings.used_size() == 16
}

test "a chip takes settings until not even a flag fits" with Flash = Chip.new(4, 4096) {
  var settings = Settings.format()
  expect settings.capacity() == 9162 and settings.max_group_size() == 1018
  for n in 1..=572 { settings.save(u16(n), :int(n)) }
  before = writes()
  expect settings.save(573, :int(573)) fails Refusal.full
  expect writes() == before
  settings.save(573, :flag(true))
  expect settings.used_size() == 9161
  expect settings.save(574, :flag(true)) fails Refusal.full
}

test "changes that write nothing still count toward a group's size" with Flash = Chip.new(4, 256) {
  var settings = Settings.format()
  for n in 1..=4 { settings.save(u16(n), :int(n)) }
  unchanged = List.filled_by(4, n => Change.set(u16(n + 1), :int(n + 1)))
  before = writes()
  expect settings.save_group(unchanged) fails Refusal.group_too_large
  settings.save_group([unchanged[0], unchanged[1], unchanged[2], :remove(9)])
  expect writes() == before
}

test "the later of a group's changes to one key counts" with Flash = Chip.new(4, 256) {
  var settings = Settings.format()
  for n in 1..=2 { settings.save(u16(n), :int(n)) }
  settings.save_group([:set(1, :int(7)), :remove(1), :remove(2), :set(2, :flag(true))])
  settings = Settings.open()
  expect settings.get_int(1) is none and settings.get_flag(2) == true
  expect settings.used_size() == 9
}
