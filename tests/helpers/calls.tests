// Makes the model's edits in the real settings, starts them up, and reads them back.

import flashsettings { Change, Refusal, Settings, Unusable }
import flashsettings/flash { Flash }
import flashsettings/simulated { Chip }
import ./model { Contents, Edit, Stored, keys }

fn change_of(one: Edit) -> Change {
  match one.value {
    none => :remove(one.key)
    some(:flag(flag)) => :set(one.key, :flag(flag))
    some(:int(int)) => :set(one.key, :int(int))
    some(:float(float)) => :set(one.key, :float(float))
    some(:text(text)) => :set(one.key, :text(text))
    some(:bytes(bytes)) => :set(one.key, :bytes(bytes))
  }
}

// Makes the edits in the real settings, or says why not.
pub fn save(edit settings: Settings, edits: [Edit]) -> Refusal? {
  if edits is [only] and only.last_key is some(last) {
    _ = settings.remove_range(only.key, last)
    return none
  }

  var changes = List<Change>()
  for one in edits { changes.push(change_of(one)) }
  settings.save_group(changes) catch Refusal(refusal) { return refusal }
  none
}

// Reads a setting from the real settings, by trying each type.
pub fn load(edit settings: Settings, key: u16) -> Stored? {
  var buffer = [u8(0); 64]
  { return :flag(try settings.get_flag(key)) } catch :wrong_type {}
  { return :int(try settings.get_int(key)) } catch :wrong_type {}
  { return :float(try settings.get_float(key)) } catch :wrong_type {}
  {
    size = try settings.get_text(key, edit buffer)
    return :text(buffer[..size].utf8_lossy())
  } catch :wrong_type {}

  size = try settings.get_bytes(key, edit buffer)
  :bytes(copy buffer[..size])
}

pub fn load_all(edit settings: Settings, wanted: [u16] = keys) -> Contents {
  var contents: Contents = Map()
  for key in wanted {
    if load(edit settings, key) is some(value) { contents[key] = value }
  }

  contents
}

pub fn contents_at_startup(
  edit chip: Chip,
  max_group_size: Size,
  wanted: [u16] = keys,
) -> Contents {
  with Flash = edit chip {
    var settings = Settings.open(max_group_size)
    load_all(edit settings, wanted)
  }
}

pub fn start_and_save(edit chip: Chip, max_group_size: Size, edits: [Edit]) {
  with Flash = edit chip {
    var settings = Settings.open(max_group_size)
    refusal = save(edit settings, edits)
    expect refusal is none
  }
}

// This is README.md's, and also returns whether it warned that settings may have been lost.
pub fn start_up(max_group_size: Size? = none) -> (Settings, Bool) {
  {
    settings = Settings.repair(max_group_size) catch Unusable.unformatted {
      Settings.format(max_group_size)
    }

    (settings, false)
  } catch Unusable.damaged {
    (Settings.repair(max_group_size, allow_loss: true), true)
  }
}

// Returns the integers that startup finds under the keys up to 32, and whether it warned.
pub fn numbers_at_start_up(edit chip: Chip) -> (List<(u16, Int)>, Bool) {
  with Flash = edit chip {
    (started, has_warned) = start_up()
    var settings = started, numbers = List<(u16, Int)>()
    for key in u16(0)..=32 {
      if settings.get_int(key) is some(number) { numbers.push((key, number)) }
    }

    (numbers, has_warned)
  }
}

pub fn writes(chip: Chip) -> Int { chip.usage.programs + chip.usage.erases }
