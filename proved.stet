// This file is only here for its proofs. The prover can't tell what a user's driver does, so these
// make every call of the package on the simulated chip, whose contents may be anything.

import ./flash { Flash }
import ./flashsettings { Change, Settings, Value }
import ./simulated { Chip }

pub fn make_every_call(
  edit chip: Chip,
  max_group_size: Size?,
  key: u16,
  value: Value,
  changes: [Change],
  edit buffer: [u8],
) {
  claim never allocates
  claim terminates

  with Flash = edit chip {
    var settings = Settings.open(max_group_size) catch _ { Settings.format(max_group_size) }
    settings.save(key, value)
    settings.save_group(changes)
    settings.remove(key)
    _ = settings.get_flag(key)
    _ = settings.get_int(key)
    _ = settings.get_float(key)
    _ = settings.get_text(key, edit buffer)
    _ = settings.get_bytes(key, edit buffer)
    _ = (
      settings.capacity(),
      settings.used_size(),
      settings.max_group_size(),
      settings.interrupted_move(),
    )
  }
}
