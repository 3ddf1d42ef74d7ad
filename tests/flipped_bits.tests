// Bits that flip between calls, on a chip whose power has never failed.

import flashsettings { Settings, Unreadable, Unusable }
import random
import flashsettings/flash { Flash }
import flashsettings/simulated { Chip }
import ./helpers/calls { load, load_all, save }
import ./helpers/chips { max_group_size, sector_size, used_chip }
import ./helpers/model { Contents, Model, keys, random_edits }

fn expect_no_wrong_answer(edit settings: Settings, contents: Contents) {
  for key in keys {
    found = load(edit settings, key) catch e {
      expect e is Unreadable.damaged_value | Unusable.damaged
      continue
    }

    expect found == contents.get(key)
  }
}

test "no flipped bit gives a wrong answer" {
  set_time_limit(120s)
  var rng = random.new(1)
  (healthy, contents) = used_chip(each(2, 3), each(8, 60), edit rng)
  expect not contents.is_empty()
  is_running = each(false, true)
  for address in 0..healthy.bytes.size {
    for bit in 0..8 {
      var chip = copy healthy
      var settings = with Flash = edit chip { Settings.open(max_group_size) }
      chip.flip_bits(address, u8(1) << bit)
      with Flash = edit chip {
        if not is_running {
          settings = Settings.open(max_group_size) catch Unusable.damaged { continue }
        }

        expect_no_wrong_answer(edit settings, contents)
      }
    }
  }
}

// Saves until every sector has been reclaimed, and then restarts. It may stop at damage that's
// reported, but every answer until then has to be right.
fn expect_no_wrong_save(edit chip: Chip, edit settings: Settings, take model: Model) {
  var rng = random.new(2), expected = model
  goal = chip.usage.erases + chip.erase_counts.size
  while chip.usage.erases < goal {
    edits = random_edits(edit rng)
    with Flash = edit chip {
      refusal = save(edit settings, edits) catch Unusable.damaged {
        expect_no_wrong_answer(edit settings, expected.contents)
        return
      }

      expect refusal == expected.save(edits)
    }
  }

  with Flash = edit chip {
    expect_no_wrong_answer(edit settings, expected.contents)
    settings = Settings.open(max_group_size) catch Unusable.damaged { return }
    expect_no_wrong_answer(edit settings, expected.contents)
    expect settings.used_size() == expected.used_size()
  }
}

test "no flipped bit spoils a later save" {
  set_time_limit(120s)
  var rng = random.new(1)
  sector_count = each(2, 3)
  (healthy, contents) = used_chip(sector_count, each(8, 60), edit rng)
  model = Model { ..Model.new(sector_count, sector_size, max_group_size), contents }
  is_running = each(false, true)
  for address in 0..healthy.bytes.size {
    for bit in 0..8 {
      var chip = copy healthy
      var settings = with Flash = edit chip { Settings.open(max_group_size) }
      chip.flip_bits(address, u8(1) << bit)
      if not is_running {
        with Flash = edit chip {
          settings = Settings.open(max_group_size) catch Unusable.damaged { continue }
        }
      }

      expect_no_wrong_save(edit chip, edit settings, model)
    }
  }
}

test "a flipped bit in blank flash loses nothing, and isn't written over" {
  var chip = Chip.new(4, 4096)
  var settings = with Flash = edit chip { Settings.format() }
  with Flash = edit chip { settings.save(1, :int(1)) }

  // The next record belongs at 40, and its value at 48.
  chip.flip_bits(each(40, 41, 47, 48, 49, 55, 56), each(0x01, 0x02, 0x80))
  with Flash = edit chip {
    if each(false, true) { settings = Settings.open() }
    settings.save(2, :int(-1))
    expect settings.get_int(1) == 1 and settings.get_int(2) == -1
    settings = Settings.open()
    expect settings.get_int(1) == 1 and settings.get_int(2) == -1
  }
}

test "a damaged value spoils only its own setting, until it's saved again" {
  var chip = Chip.new(2, sector_size)
  with Flash = edit chip {
    var settings = Settings.format(max_group_size)
    settings.save_group([:set(1, :text("hello")), :set(2, :int(0))])
  }

  chip.flip_bits(try chip.bytes.find_bytes("hello"), 0x20)
  with Flash = edit chip {
    var settings = Settings.open(max_group_size)
    for n in 1..=20 { settings.save(2, :int(n)) }
    expect load(edit settings, 1) fails Unreadable.damaged_value
    expect settings.get_int(2) == 20
    settings.save(1, :text("hello"))
    expect load(edit settings, 1) == :text("hello")
  }
}

test "formatting mends any damage" (seed: Int, flips: List<(u16, u8)>) {
  var rng = random.new(seed)
  var chip = used_chip(3, rng.below(40), edit rng).0
  for (address, mask) in flips { chip.flip_bits(Int(address) % chip.bytes.size, mask) }
  with Flash = edit chip {
    {
      var settings = Settings.open(max_group_size)
      _ = load_all(edit settings)
    } catch e {
      expect e is Unreadable.damaged_value | Unusable.damaged | Unusable.unformatted
    }

    var settings = Settings.format(max_group_size)
    for n in 0..20 { settings.save(1, :int(n)) }
    settings = Settings.open(max_group_size)
    expect load_all(edit settings) == Map.of_pairs([(u16(1), model.Stored.int(19))])
  }
}
