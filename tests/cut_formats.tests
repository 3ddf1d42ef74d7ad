// What's left when a format is cut short: first on a sound chip or a new one, and then on one
// that's damaged before the cut or after it.

import flashsettings { Refusal, Settings, Unusable }
import random
import flashsettings/flash { ChipFailed, Flash }
import flashsettings/simulated { Chip, Tear }
import ./helpers/calls {
  contents_at_startup, load_all, numbers_at_start_up, start_and_save, start_up, writes,
}
import ./helpers/chips {
  chip_after, chip_due_for_reclaim, counted, max_group_size, mixed_group, numbered, sector_size,
  used_chip,
}
import ./helpers/cuts { cut_format, every_cut, format_chip, random_tear }
import ./helpers/damage { damage_sector, flip_low_bits, flip_one_bit, starts_up_with_one_of }
import ./helpers/histories { Found, history_keys, random_history, read_all }
import ./helpers/model { Contents, Edit }
import ./helpers/repairs { is_damaged, repair_with_cuts }

// The writes and erases of a format: two marks, a header, and an erase of each sector.
fn format_steps(chip: Chip) -> Int { chip.erase_counts.size + 3 }

test "an interrupted format keeps all of the settings or none" {
  sector_count = each(2, 3)
  tear = each(Tear.all)
  operations = each(0..sector_count + 3)
  group_size = 60
  var chip = Chip.new(sector_count, 160, seed: operations)
  format_chip(edit chip)
  for n in 0..each(4, 10, 20) {
    start_and_save(edit chip, group_size, [Edit { key: u16(n % 3), value: :int(n) }])
  }

  before = contents_at_startup(edit chip, group_size)
  chip.cut_power_after(operations, tear)
  with Flash = edit chip { expect Settings.format(group_size) fails ChipFailed {} }
  chip.restore_power()

  // The third operation writes the new header.
  found = contents_at_startup(edit chip, group_size)
  expect (operations <= 2 and found == before) or (operations >= 2 and found.is_empty())
  for n in 0..20 {
    start_and_save(edit chip, group_size, [Edit { key: 7, value: :int(n) }])
  }

  var expected = found
  expected[7] = :int(19)
  expect contents_at_startup(edit chip, group_size) == expected
}

test "a cut format that left everything is an interrupted move, until a save changes something" {
  with Flash = chip_after(numbered(1, 32)) {
    Flash.cut_power_after(1, :nothing)
    expect Settings.format() fails ChipFailed {}
    Flash.restore_power()
    var settings = Settings.open()
    for (key, value) in numbered(1, 32) { expect settings.get_int(key) == value }
    expect settings.interrupted_move() == 0
    before = Flash.usage
    settings.save(1, :int(1))
    expect Flash.usage.programs == before.programs and Flash.usage.erases == before.erases
    expect settings.interrupted_move() == 0
    settings.save(1, :int(7))
    expect settings.interrupted_move() is none
  }
}

test "only the first save that changes something finishes a cut format" {
  var chip = chip_after(numbered(1, 3))
  chip.cut_power_after(4, :nothing)
  with Flash = edit chip { expect Settings.format() fails ChipFailed {} }
  chip.restore_power()
  before = chip.usage.erases
  var settings = with Flash = edit chip { Settings.open() }
  with Flash = edit chip { settings.remove(1) }
  expect chip.usage.erases == before
  for n in 0..3 {
    with Flash = edit chip {
      if n == 2 { settings = Settings.open() }
      settings.save(1, :int(n))
    }

    expect chip.usage.erases == before + 3 and chip.bytes[..256].all(byte => byte == 0xff)
  }
}

test "neither an empty range nor a refused save finishes a cut format" {
  with Flash = chip_after(numbered(1, 3)) {
    Flash.cut_power_after(4, :nothing)
    expect Settings.format() fails ChipFailed {}
    Flash.restore_power()
    var settings = Settings.open()
    before = Flash.usage
    expect settings.remove_range(0, 65_535) == 0
    expect settings.save(1, :bytes([1; 51])) fails Refusal.group_too_large
    expect Flash.usage.programs == before.programs and Flash.usage.erases == before.erases
    settings.save(1, :bytes([1; 50]))
    expect Flash.usage.erases == before.erases + 3
  }
}

test "a new chip whose first format is interrupted is unformatted or empty" {
  group_size = 60
  var chip = Chip.new(3, 160)
  operations = each(0..4)
  tear = each(Tear.all)
  chip.cut_power_after(operations, tear)
  with Flash = edit chip { expect Settings.format(group_size) fails ChipFailed {} }
  chip.restore_power()
  with Flash = edit chip {
    // The header is written last, after three erases.
    if operations < 3 { expect Settings.open(group_size) fails Unusable.unformatted }

    var settings = Settings.open(group_size) catch Unusable.unformatted {
      expect operations < 3 or tear is not :everything
      Settings.format(group_size)
    }

    expect load_all(edit settings).is_empty()
    for n in 0..30 { settings.save(1, :int(n)) }
    expect settings.get_int(1) == 29
  }
}

test "a new chip is unformatted, even if a cut erase leaves what looks like a record's header" {
  var chip = Chip.new(2, 4096, seed: 3545)  // About one seed in 30,000 does that.
  chip.cut_power_after(0, :noise)
  with Flash = edit chip { expect Settings.format() fails ChipFailed {} }
  chip.restore_power()
  with Flash = edit chip { expect Settings.open() fails Unusable.unformatted }
}

test "a new chip starts with no warning, wherever its first format is cut" {
  var chip = Chip.new(4, 256, seed: each(0..20))
  with Flash = edit chip {
    expect Settings.open() fails Unusable.unformatted
    expect Settings.repair(allow_loss: true) fails Unusable.unformatted
  }

  expect writes(chip) == 0
  chip.cut_power_after(each(0..5), each(Tear.all))  // That's four erases and the header.
  with Flash = edit chip { expect Settings.format() fails ChipFailed {} }
  chip.restore_power()
  with Flash = edit chip {
    (started, has_warned) = start_up()
    var settings = started
    expect not has_warned and settings.used_size() == 0
    settings.save(1, :int(1))
  }

  expect numbers_at_start_up(edit chip) == (numbered(1, 1), false)
}

fn expect_cut_formats_leave_all_or_none(before: Chip, saved: [(u16, Int)]) {
  var chips = every_cut(before, format_chip).cuts
  for edit chip in chips {
    (found, has_warned) = numbers_at_start_up(edit chip)
    expect not has_warned and (found == saved or found.is_empty())
  }
}

test "a cut format leaves all or none, though a bit had flipped in the newest header" {
  var chip = chip_after(numbered(1, 24))
  chip.flip_bits(261, 0x01)
  expect_cut_formats_leave_all_or_none(chip, numbered(1, 24))
}

test "a cut format leaves all or none, though a bit had flipped in the only header" {
  var chip = Chip.new(4, 256, seed: 4)
  with Flash = edit chip {
    var settings = Settings.format()
    for n in 1..12 by 2 {
      settings.save_group([:set(u16(n), :int(n)), :set(u16(n + 1), :int(n + 1))])
    }
  }

  chip.flip_bits(5, 0x01)
  expect_cut_formats_leave_all_or_none(chip, numbered(1, 12))
}

// Each bit of a sector's status, and one of each other byte of its header.
fn header_flips() -> List<(Int, u8)> {
  List.filled_by(8, bit => (0, u8(1) << bit)) + List.filled_by(23, n => (n + 1, u8(1) << (n % 8)))
}

// How far the device has got since the cut, when the bit flips.
type Stage = still_off | started | saved_to

test "no flipped bit undoes an interrupted format" {
  set_time_limit(120s)
  sector_count = each(2, 3, 4)
  var rng = random.new(1)
  (used, old_contents) = used_chip(sector_count, each(8, 60), edit rng)
  var chip = used
  cut_format(edit chip, each(0..sector_count + 3), each(Tear.all))
  var outcomes: List<Contents> = [old_contents, Map()]
  stage = each(Stage.all)
  if stage is :saved_to {
    with Flash = edit chip {
      var settings = Settings.open(max_group_size)
      settings.save(old_contents.keys()[0], :text(""))
    }
  }

  if stage is not :still_off { outcomes = [contents_at_startup(edit chip, max_group_size)] }
  for sector in 0..sector_count {
    for (offset, mask) in header_flips() {
      var flipped = copy chip
      flipped.flip_bits(sector * sector_size + offset, mask)
      expect starts_up_with_one_of(edit flipped, outcomes)

      // Nor does a second format, whether or not that's interrupted too.
      cut_format(edit flipped, rng.below(sector_count + 4), try rng.choice(Tear.all))
      expect starts_up_with_one_of(edit flipped, outcomes + [Map()])
    }
  }
}

test "one flipped bit doesn't undo a format that was cut short, or finish it" (seed: Int) {
  set_time_limit(120s)
  var rng = random.new(seed)
  has_ranges = each(false, true)
  history = random_history(has_ranges, rng.chance(0.5), edit rng)
  for _ in 0..20 {
    var chip = copy history.chip
    cut_format(edit chip, rng.below(8), random_tear(edit rng))
    if rng.chance(0.5) {
      start_and_save(edit chip, max_group_size, [Edit { key: 0, value: none }])
    }

    saved = contents_at_startup(edit chip, max_group_size, history_keys)
    flip_one_bit(edit chip, edit rng)
    if not is_damaged(chip) { continue }
    expect (try repair_with_cuts(edit chip, false, edit rng)).is_all_of(saved)
  }
}

test "damage from before an interrupted format doesn't cost the settings saved after it" {
  var chip = Chip.new(3, sector_size)
  with Flash = edit chip {
    var settings = Settings.format(max_group_size)
    for n in 0..7 { settings.save(1, :int(n)) }
    _ = Settings.format(max_group_size)  // This leaves one header, in sector 2.
  }

  chip.flip_bits(2 * sector_size + 1, 0x01)
  cut_format(edit chip, 3, :nothing)
  with Flash = edit chip {
    var settings = Settings.open(max_group_size) catch Unusable(_) {
      Settings.format(max_group_size)
    }

    for n in 0..7 { settings.save(1, :int(n)) }
    settings = Settings.open(max_group_size)
    expect settings.get_int(1) == 6
  }
}

// Returns what startup finds, and whether it warned. A copy of the chip then has to take enough
// saves to reach every sector, and it panics if one is written to while it's half erased.
fn start_and_use(edit chip: Chip) -> (Found, Bool) {
  (started, has_warned) = with Flash = edit chip { start_up(max_group_size) }
  with Flash = copy chip {
    var settings = Settings.open(max_group_size)
    _ = settings.remove_range(0, 0xffff)
    for n in 0..40 { settings.save(0, :int(n)) }
    settings = Settings.open(max_group_size)
    expect settings.get_int(0) == 39 and settings.used_size() == 16
  }

  (with Flash = edit chip { read_all(started) }, has_warned)
}

test "cut formats leave all of the settings or none, whenever one bit flips" {
  set_time_limit(120s)
  var rng = random.new(each(0..300))
  history = random_history(true, rng.chance(0.5), edit rng)
  for _ in 0..20 {
    var chip = copy history.chip
    formats = 1 + rng.below(2)
    flip_after = if rng.chance(0.5) { 0 } else { rng.below(formats + 1) }
    for done in 0..=formats {
      if done == flip_after { flip_one_bit(edit chip, edit rng) }
      if done < formats {
        cut_format(edit chip, rng.below(format_steps(chip)), random_tear(edit rng))
      }
    }

    (found, has_warned) = start_and_use(edit chip)
    expect not has_warned and found.damaged.size <= 1
    expect found.used_size == 0 or history.outcomes.any(outcome => found.is_all_of(outcome))
  }
}

test "no call writes to a half-erased sector, whatever was damaged before a cut format" {
  set_time_limit(120s)
  var rng = random.new(each(0..300))
  history = random_history(true, rng.chance(0.5), edit rng)
  for _ in 0..20 {
    var chip = copy history.chip
    for _ in 0..=rng.below(3) {
      damage_sector(edit chip, rng.below(chip.erase_counts.size), edit rng)
    }

    for _ in 0..=rng.below(2) {
      cut_format(edit chip, rng.below(format_steps(chip)), random_tear(edit rng))
    }

    _ = start_and_use(edit chip)
  }
}

test "startup doesn't mark a sector that a format has half erased, whichever status bit flips" {
  var chip = chip_after(counted(1, 42))
  var settings = with Flash = edit chip { Settings.open() }
  chip.cut_power_after(3, :nothing)  // The reclaim has written its header, and not its last mark.
  with Flash = edit chip { expect settings.save(0, :int(43)) fails ChipFailed {} }
  chip.restore_power()
  chip.cut_power_after(1, :nothing)
  with Flash = edit chip { expect Settings.format() fails ChipFailed {} }
  chip.restore_power()
  chip.flip_bits(768, u8(1) << each(0..8))
  expect numbers_at_start_up(edit chip) == (counted(42, 42), false)
}

test "no flipped status misleads startup, after any cut of a reclaim and then of a format" {
  set_time_limit(120s)
  sector_count = each(2, 3)
  var before = chip_due_for_reclaim(sector_count)
  before.cut_power_after(each(0..7), :nothing)
  expect start_and_save(edit before, max_group_size, mixed_group()) fails ChipFailed {}
  before.restore_power()
  for cut in every_cut(before, format_chip).cuts {
    for bit in 0..8 * sector_count {
      var chip = copy cut
      chip.flip_bits(bit / 8 * sector_size, u8(1) << (bit % 8))
      with Flash = edit chip {
        (started, has_warned) = start_up(max_group_size)
        var settings = started
        expect not has_warned
        settings.save(4, :int(-1))
      }
    }
  }
}

test "a lost header doesn't bring back the settings from before a format" {
  var chip = Chip.new(4, 4096)
  with Flash = edit chip {
    var settings = Settings.format()
    settings.save(1, :int(1))
  }

  chip.cut_power_after(3, :nothing)
  with Flash = edit chip { expect Settings.format() fails ChipFailed {} }
  chip.restore_power()
  with Flash = edit chip {
    var settings = Settings.open()
    settings.save(1, :int(2))
  }

  chip.flip_bits(4101, 1)
  with Flash = edit chip { expect Settings.open() fails Unusable.damaged }
}

test "erased settings don't come back when the header is lost, long after a cut format" {
  set_time_limit(120s)
  var chips = every_cut(chip_after(numbered(1, 3), sector_bytes: 4096), format_chip).cuts
  var emptied = 0
  for edit chip in chips {
    if not numbers_at_start_up(edit chip).0.is_empty() { continue }
    emptied += 1
    for (key, value) in numbered(9, 9) + List.filled_by(100, n => (u16(1), 101 + n)) {
      with Flash = edit chip {
        var settings = start_up().0
        settings.save(key, :int(value))
      }
    }

    expect numbers_at_start_up(edit chip) == ([(1, 200), (9, 9)], false)
    flip_low_bits(edit chip, [4101, 4102])
    with Flash = edit chip { expect Settings.open() fails Unusable.damaged }
    expect numbers_at_start_up(edit chip) == ([], true)
  }

  expect emptied > 4 * Tear.all.size
}

test "erased settings don't come back after two cut formats and one flipped bit" {
  var chip = Chip.new(2, 256, seed: 2)
  with Flash = edit chip {
    var settings = Settings.format()
    for (key, value) in numbered(1, 3) { settings.save(key, :int(value)) }
  }

  for (operations, tear) in [(2, Tear.everything), (0, Tear.some_bits)] {
    chip.cut_power_after(operations, tear)
    with Flash = edit chip { expect Settings.format() fails ChipFailed {} }
    chip.restore_power()
  }

  expect numbers_at_start_up(edit chip) == ([], false)
  chip.flip_bits(261, 0x01)
  expect numbers_at_start_up(edit chip) == ([], false)
}

test "once a setting is stored after a format, no damage to one sector brings an old one back" {
  set_time_limit(120s)
  var rng = random.new(each(0..300))
  history = random_history(true, rng.chance(0.5), edit rng)
  for _ in 0..10 {
    var chip = copy history.chip
    if rng.chance(0.3) { flip_one_bit(edit chip, edit rng) }
    for _ in 0..=rng.below(2) {
      cut_format(edit chip, rng.below(format_steps(chip)), random_tear(edit rng))
    }

    if rng.chance(0.2) { flip_one_bit(edit chip, edit rng) }

    // The power may fail again, in startup or in the first saves. They use a key that's new.
    var was_emptied = true
    for cuts_left in reverse 0..=rng.below(3) {
      if cuts_left > 0 { chip.cut_power_after(rng.below(6), random_tear(edit rng)) }
      with Flash = edit chip {
        {
          var settings = start_up(max_group_size).0
          was_emptied = settings.used_size() == if settings.get_int(9) is none { 0 } else { 16 }
          if was_emptied { settings.save(9, :int(cuts_left)) }
        } catch ChipFailed {} {}
      }

      chip.restore_power()
    }

    if not was_emptied { continue }
    for sector in 0..chip.erase_counts.size {
      var damaged = copy chip
      if rng.chance(0.5) {
        flip_low_bits(edit damaged, [sector * sector_size + 5, sector * sector_size + 6])
      } else {
        damage_sector(edit damaged, sector, edit rng)
      }

      found = start_and_use(edit damaged).0
      expect found.contents.is_empty() and found.damaged.is_empty()
    }
  }
}
