// A save that's interrupted leaves old and half-written things on the chip, and only its group's
// status to say how far it got. A flipped bit mustn't make that look like another stage, or make
// any of those things pass for current.

import flashsettings { Settings, Unreadable, Unusable }
import flashsettings/flash { ChipFailed, Flash }
import flashsettings/simulated { Chip, Tear }
import ./helpers/calls { contents_at_startup, load_all, save, start_and_save, writes }
import ./helpers/chips { chip_due_for_reclaim, max_group_size, mixed_group }
import ./helpers/damage { starts_up_with_one_of }
import ./helpers/model { Contents, Edit, range_removal }

// Saves settings 1 and 2 as 1, and then as 2 with a power cut. The second group begins at 56.
fn chip_after_cut(operations: Size, tear: Tear) -> Chip {
  var chip = Chip.new(4, 4096)
  var settings = with Flash = edit chip { Settings.format() }
  with Flash = edit chip { settings.save_group([:set(1, :int(1)), :set(2, :int(1))]) }
  chip.cut_power_after(operations, tear)
  with Flash = edit chip {
    expect settings.save_group([:set(1, :int(2)), :set(2, :int(2))]) fails ChipFailed {}
  }

  chip.restore_power()
  chip
}

test "a flipped bit doesn't undo the commit of a group that's half applied" {
  var chip = chip_after_cut(3, :nothing)
  chip.flip_bits(56, 0x01)
  with Flash = edit chip {
    var settings = Settings.open()
    expect settings.get_int(1) == 2 and settings.get_int(2) == 2
  }
}

test "a flipped bit doesn't leave old values to come back after a removal" {
  var chip = chip_after_cut(2, :nothing)
  chip.flip_bits(56, 0x02)
  with Flash = edit chip {
    var settings = Settings.open()
    expect settings.get_int(1) == 2 and settings.get_int(2) == 2
    settings.remove(1)
    settings.remove(2)
    settings = Settings.open()
    expect settings.get_int(1) is none and settings.get_int(2) is none
  }
}

test "after a cut and a flip, both settings are old or both are new, and can be removed" {
  set_time_limit(120s)
  cut = chip_after_cut(each(0..5), each(Tear.all))  // The save makes five writes.
  for address in 0..128 {
    for bit in 0..8 {
      var chip = copy cut
      chip.flip_bits(address, u8(1) << bit)
      with Flash = edit chip {
        var settings = Settings.open() catch Unusable.damaged { continue }
        found = (settings.get_int(1), settings.get_int(2)) catch Unreadable.damaged_value {
          continue
        }

        expect found is (some(1), some(1)) | (some(2), some(2))
        settings.remove(1)
        settings.remove(2)
        settings = Settings.open()
        expect settings.get_int(1) is none and settings.get_int(2) is none
        expect settings.used_size() == 0
      }
    }
  }
}

// Returns what a power cut can leave of some work. Each operation is stopped before it has begun,
// and a write of one byte also in each way that it can be partly done.
fn cuts_and_torn_marks<E>(before: Chip, work: fn(edit Chip) fails E) -> List<Chip> fails E {
  var chips = List<Chip>(), operations = 0
  loop {
    var undone = copy before, done = copy before
    undone.cut_power_after(operations, :nothing)
    done.cut_power_after(operations, :everything)
    work(edit undone)
    if undone.has_power { return chips }
    work(edit done)
    undone.restore_power()
    chips.push(undone)
    operations += 1

    changed = List.filled_by(done.bytes.size, n => n).filter(n => done.bytes[n] != undone.bytes[n])
    [address] = changed else continue
    bits = done.bytes[address] ^ undone.bytes[address]
    for some_bits in u8(1)..bits {
      if (some_bits & ~bits) != 0 { continue }
      var torn = copy undone
      torn.flip_bits(address, some_bits)
      chips.push(torn)
    }
  }
}

// These are all the settings that the chip has ever held.
const saved_keys: [u16] = [1, 2, 3, 4]

// Unless damage is reported, startup has to find one of the outcomes, with no older value hidden
// behind it.
fn expect_one_of(edit chip: Chip, outcomes: [Contents]) {
  with Flash = edit chip {
    var settings = Settings.open(max_group_size) catch Unusable.damaged { return }
    found = load_all(edit settings, saved_keys) catch Unreadable.damaged_value { return }
    expect outcomes.has(found)
    for key, _ in found { settings.remove(key) }
    settings = Settings.open(max_group_size)
    expect load_all(edit settings, saved_keys).is_empty() and settings.used_size() == 0
  }
}

fn expect_flips_leave_one_of(chip: Chip, outcomes: [Contents]) {
  for address in 0..chip.bytes.size {
    for bit in 0..8 {
      var flipped = copy chip
      flipped.flip_bits(address, u8(1) << bit)
      expect_one_of(edit flipped, outcomes)
    }
  }
}

test "no flipped bit spoils a group, or changes what a startup has made of it" {
  set_time_limit(120s)
  expect_flips_leave_old_or_new(chip_due_for_reclaim(each(2, 3)), mixed_group())
}

test "no flipped bit spoils a range's removal, or changes what a startup has made of it" {
  set_time_limit(120s)
  expect_flips_leave_old_or_new(chip_due_for_reclaim(2), range_removal(1, 3))
}

fn expect_flips_leave_old_or_new(chip_before: Chip, edits: [Edit]) {
  var before = copy chip_before
  var after = copy before
  start_and_save(edit after, max_group_size, edits)
  outcomes = [
    contents_at_startup(edit before, max_group_size),
    contents_at_startup(edit after, max_group_size),
  ]
  cuts = cuts_and_torn_marks(before, (edit chip) => {
    start_and_save(edit chip, max_group_size, edits) catch ChipFailed {} {}
  })

  expect cuts.size > writes(after) - writes(before)
  var cut = copy cuts[each(0..cuts.size)]
  expect_flips_leave_one_of(cut, outcomes)
  cut_startups = cuts_and_torn_marks(cut, (edit chip) => {
    _ = contents_at_startup(edit chip, max_group_size) catch ChipFailed {} {}
  })

  for cut_again in cut_startups { expect_flips_leave_one_of(cut_again, outcomes) }

  // A save of what's been read writes nothing, so that answer has to last as a saved one would.
  found = contents_at_startup(edit cut, max_group_size)
  expect outcomes.has(found)
  expect_flips_leave_one_of(cut, [found])
}

fn after_cut_save(take chip: Chip, operations: Size, tear: Tear) -> Chip {
  var cut = chip
  cut.cut_power_after(operations, tear)
  with Flash = edit cut {
    var settings = Settings.open(max_group_size)
    _ = save(edit settings, mixed_group()) catch ChipFailed {} {}
  }

  cut.restore_power()
  cut
}

test "a flipped bit after an interrupted save leaves the group old or new" {
  set_time_limit(120s)
  var before = chip_due_for_reclaim(each(2, 3))
  var after = after_cut_save(before, 1000, :nothing)
  expect after.usage.erases == before.usage.erases + 1
  outcomes = [
    contents_at_startup(edit before, max_group_size),
    contents_at_startup(edit after, max_group_size),
  ]
  tear = each(Tear.all)
  for operations in 0..writes(after) - writes(before) {
    cut = after_cut_save(before, operations, tear)
    for address, byte in cut.bytes {
      for bit in 0..8 {
        var flipped = copy cut
        flipped.flip_bits(address, u8(1) << bit)
        expect starts_up_with_one_of(edit flipped, outcomes)
      }
    }
  }
}

// Leaves a group that sets keys 1 and 2, and was never committed, at the start of sector 0.
fn abandon_group(edit chip: Chip) -> Settings {
  var settings = with Flash = edit chip { Settings.format() }
  chip.cut_power_after(1, :nothing)  // The second write is the commit.
  with Flash = edit chip {
    expect settings.save_group([:set(1, :int(1)), :set(2, :int(2))]) fails ChipFailed {}
  }

  chip.restore_power()
  with Flash = edit chip { settings.save(3, :int(3)) }
  settings
}

test "one flipped bit leaves an abandoned group as it was" {
  var chip = Chip.new(4, 4096)
  var settings = abandon_group(edit chip)
  chip.flip_bits(24, u8(1) << each(0..8))
  with Flash = edit chip {
    if each(false, true) { settings = Settings.open() }
    expect settings.get_int(2) is none and settings.used_size() == 16
  }
}

test "a read doesn't take a value from an abandoned group whose commit bits have flipped" {
  var chip = Chip.new(4, 4096)
  var settings = abandon_group(edit chip)
  chip.flip_bits(24, each(0x03, 0x07))
  with Flash = edit chip { expect settings.get_int(2) fails Unusable.damaged }
}

test "startup doesn't bring in an abandoned group as it finishes a later one" {
  var chip = Chip.new(4, 4096)
  var settings = abandon_group(edit chip)
  chip.cut_power_after(1, :everything)
  with Flash = edit chip { expect settings.save(1, :int(9)) fails ChipFailed {} }
  chip.restore_power()
  chip.flip_bits(24, each(0x03, 0x07))
  with Flash = edit chip { expect Settings.open() fails Unusable.damaged }
}
