// Exports each of the package's calls to C, so that test/stack.sh can see how much stack they take.

import flashsettings { Change, Refusal, Settings, Unreadable, Unusable, Value }
import flashsettings/flash { ChipFailed }

export fn open(max_group_size: Size?) -> Settings fails Refusal | Unusable | ChipFailed {
  Settings.open(max_group_size)
}

export fn repair(max_group_size: Size?, allow_loss: Bool) -> Settings
    fails Refusal | Unusable | ChipFailed {
  Settings.repair(max_group_size, allow_loss)
}

export fn format(max_group_size: Size?) -> Settings fails Refusal | ChipFailed {
  Settings.format(max_group_size)
}

export fn capacity(settings: Settings) -> Int { settings.capacity() }
export fn max_group_size(settings: Settings) -> Size { settings.max_group_size() }

export fn used_size(edit settings: Settings) -> Int fails Unusable | ChipFailed {
  settings.used_size()
}

export fn interrupted_move(edit settings: Settings) -> Size? fails Unusable | ChipFailed {
  settings.interrupted_move()
}

export fn get_flag(edit settings: Settings, key: u16) -> Bool?
    fails Unreadable | Unusable | ChipFailed {
  settings.get_flag(key)
}

export fn get_int(edit settings: Settings, key: u16) -> Int?
    fails Unreadable | Unusable | ChipFailed {
  settings.get_int(key)
}

export fn get_float(edit settings: Settings, key: u16) -> F64?
    fails Unreadable | Unusable | ChipFailed {
  settings.get_float(key)
}

export fn get_text(edit settings: Settings, key: u16, edit buffer: [u8]) -> Size?
    fails Unreadable | Unusable | ChipFailed {
  settings.get_text(key, edit buffer)
}

export fn get_bytes(edit settings: Settings, key: u16, edit buffer: [u8]) -> Size?
    fails Unreadable | Unusable | ChipFailed {
  settings.get_bytes(key, edit buffer)
}

export fn remove(edit settings: Settings, key: u16) fails Refusal | Unusable | ChipFailed {
  settings.remove(key)
}

export fn remove_range(edit settings: Settings, first: u16, last: u16) -> Size
    fails Unusable | ChipFailed {
  settings.remove_range(first, last)
}

// C can't pass in a `Value`, which borrows. Its type and the group's size are still left to the
// caller, so that the optimizer can't drop the code for any of them.
export fn save(edit settings: Settings, key: u16, number: Int, text: Str)
    fails Refusal | Unusable | ChipFailed {
  settings.save(key, value_of(number, text))
}

export fn save_group(edit settings: Settings, key: u16, number: Int, text: Str, size: Size)
    fails Refusal | Unusable | ChipFailed {
  changes = [Change.set(key, value_of(number, text)), Change.remove(key)]
  settings.save_group(changes.first_items(size))
}

fn value_of(number: Int, text: Str) -> Value {
  match number {
    0 => :flag(text.is_empty())
    1 => :float(F64(text.size))
    2 => :text(text)
    3 => :bytes(text.bytes)
    else => :int(number)
  }
}
