// This file is only here for its proofs. The prover can't tell what a user's driver does, so these
// make every call of the package on the simulated chip, whose contents may be anything.

import ./flash { Flash }
import ./flashsettings { Change, Settings, Value }
import ./simulated { Chip }

pub fn open_or_format(edit chip: Chip, should_format: Bool, max_group_size: Size?) -> Settings {
  claim never allocates
  claim terminates

  with Flash = edit chip {
    if should_format { Settings.format(max_group_size) } else { Settings.open(max_group_size) }
  }
}

pub fn repair(edit chip: Chip, max_group_size: Size?, allow_loss: Bool) -> Settings {
  claim never allocates
  claim terminates

  with Flash = edit chip { Settings.repair(max_group_size, allow_loss) }
}

pub type Call =
  | save(u16, Value)
  | save_group([Change])
  | remove(u16)
  | remove_range(u16, u16)
  | get_flag(u16)
  | get_int(u16)
  | get_float(u16)
  | get_text(u16)
  | get_bytes(u16)
  | capacity
  | used_size
  | max_group_size
  | interrupted_move

// The settings may be in any state, so this covers a call that follows any others, failed or not.
pub fn make_call(edit chip: Chip, edit settings: Settings, call: Call, edit buffer: [u8]) {
  claim never allocates
  claim terminates

  with Flash = edit chip {
    match call {
      :save(key, value) => settings.save(key, value)
      :save_group(changes) => settings.save_group(changes)
      :remove(key) => settings.remove(key)
      :remove_range(first, last) => _ = settings.remove_range(first, last)
      :get_flag(key) => _ = settings.get_flag(key)
      :get_int(key) => _ = settings.get_int(key)
      :get_float(key) => _ = settings.get_float(key)
      :get_text(key) => _ = settings.get_text(key, edit buffer)
      :get_bytes(key) => _ = settings.get_bytes(key, edit buffer)
      :capacity => _ = settings.capacity()
      :used_size => _ = settings.used_size()
      :max_group_size => _ = settings.max_group_size()
      :interrupted_move => _ = settings.interrupted_move()
    }
  }
}
