// Repairs a chip, with and without power cuts, and checks what every repair has to keep to.

import flashsettings { Settings, Unusable }
import random
import flashsettings/flash { ChipFailed, Flash }
import flashsettings/simulated { Chip }
import ./calls { writes }
import ./chips { max_group_size }
import ./cuts { Endings, every_cut, random_tear }
import ./damage { flip_one_bit }
import ./histories { Found, found_after_restart, history_keys, read_all }

pub fn is_damaged(chip: Chip) -> Bool {
  with Flash = copy chip {
    _ = Settings.open(max_group_size) catch e { return e is Unusable.damaged }
  }

  false
}

pub fn expect_needs_consent(damaged: Chip) {
  var chip = copy damaged
  with Flash = edit chip { expect Settings.repair() fails Unusable.damaged }
  expect writes(chip) == writes(damaged)
}

// Returns the chip as each way for a repair to end leaves it, cut or not.
pub fn repair_endings(damaged: Chip, allow_loss: Bool, group_size: Size? = none) -> List<Chip> {
  Endings { cuts, uncut } = every_cut(damaged, (edit chip) => with Flash = edit chip {
    _ = Settings.repair(group_size, allow_loss)
  })

  for sector, count in uncut.erase_counts { expect count <= damaged.erase_counts[sector] + 1 }
  cuts + [uncut]
}

// Wherever the power fails, startup reports damage or finds just these, and so does another repair.
pub fn expect_repairs_keep(damaged: Chip, allow_loss: Bool, kept: [(u16, Int)]) {
  for chip in repair_endings(damaged, allow_loss) {
    with Flash = copy chip {
      { expect_kept(Settings.open(), kept) } catch Unusable.damaged {}
      expect_kept(Settings.repair(allow_loss: allow_loss), kept)
    }
  }
}

fn expect_kept(take opened: Settings, kept: [(u16, Int)]) {
  var settings = opened
  expect settings.used_size() == 16 * kept.size
  for key in u16(0)..3 { expect settings.get_int(key) == Map.of_pairs(kept).get(key) }
}

pub fn repair_once(edit chip: Chip, allow_loss: Bool) -> Found {
  with Flash = edit chip { read_all(Settings.repair(max_group_size, allow_loss)) }
}

// Repairs the chip and returns what was kept, or none if it's refused. Copies of it are repaired
// with power cuts, which have to end the same way. Those may leave damage that startup can't see.
pub fn repair_with_cuts(
  edit chip: Chip,
  allow_loss: Bool,
  edit rng: random.Rng,
  may_leave_damage: Bool = false,
) -> Found? {
  damaged = copy chip
  kept = repair_once(edit chip, allow_loss) catch Unusable.damaged {
    var opened = copy damaged
    with Flash = edit opened { expect Settings.open(max_group_size) fails Unusable.damaged }
    expect chip.bytes == opened.bytes and writes(chip) == writes(opened)
    return none
  }

  for sector, count in chip.erase_counts { expect count <= damaged.erase_counts[sector] + 1 }
  if chip.usage.erases == damaged.usage.erases { return kept }
  expect_flip_is_repaired(chip, kept, edit rng)
  for _ in 0..3 {
    var cut = copy damaged
    for _ in 0..=rng.below(3) {
      cut.cut_power_after(rng.below(writes(chip) - writes(damaged)), random_tear(edit rng))
      _ = repair_once(edit cut, allow_loss) catch ChipFailed {} {}
      cut.restore_power()
      if found_after_restart(cut) is some(found) { expect found == kept }
    }

    expect repair_once(edit cut, allow_loss) == kept

    // A damaged value that it hasn't rewritten may not bear out its own header.
    if not may_leave_damage and kept.damaged.is_empty() {
      expect_flip_is_repaired(cut, kept, edit rng)
    }
  }

  kept
}

// A repaired chip takes a removal, and then survives another flipped bit.
fn expect_flip_is_repaired(repaired: Chip, kept: Found, edit rng: random.Rng) {
  var chip = copy repaired
  key = history_keys[rng.below(history_keys.size)]
  with Flash = edit chip {
    var settings = Settings.open(max_group_size)
    settings.remove(key)
  }

  before = repair_once(edit chip, false)
  expect history_keys.all(other => {
    before.contents.get(other) == if other == key { none } else { kept.contents.get(other) }
  })

  flip_one_bit(edit chip, edit rng)
  after = repair_once(edit chip, false) catch Unusable.unformatted {
    // That's what startup makes of a chip with no header and no whole record.
    expect before.contents.is_empty()
    return
  }

  expect after.used_size == before.used_size and after.damaged.size <= before.damaged.size + 1
  for other, value in before.contents {
    expect after.contents.get(other) == value or after.damaged.has(other)
  }
}
