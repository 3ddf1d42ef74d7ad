// Rewrites a damaged chip. That's one round of turns, which move only the values that it can vouch
// for. Each takes effect with its header, as any turn does, and startup goes on reporting damage
// for as long as a damaged sector is in use.
//
// It reads the chip through counterparts of the modules that a sound chip is read through:
// - damaged_ring.stet finds the sectors that are in use.
// - damaged_scan.stet reads one sector's records.
// - damaged_log.stet decides which of those are current, and footprint.stet whether they fit.

import ./damaged_log { DamagedLog }
import ./damaged_scan
import ./flash { ChipFailed, Flash, Geometry }
import ./footprint { Footprint, is_undamaged }
import ./limits { Limits }
import ./problems { Refusal, Unusable }
import ./record { Status }
import ./ring { Ring }
import ./scan { mark, settle }
import ./writer { Writer }

pub fn rewrite(geometry: Geometry, limits: Limits, allow_loss: Bool)
    fails Refusal | Unusable | ChipFailed {
  // Without consent, nothing is written or erased until every record has been judged strictly.
  claim before Flash.program { allow_loss or has_vouched_for_all(limits) }
  claim before Flash.erase { allow_loss or has_vouched_for_all(limits) }

  // A refusal erases nothing. It writes nothing either, unless it comes from a later check, after a
  // wipe.
  claim if fails Refusal { Flash.erase never called }
  claim if fails Refusal { Flash.program never called or wipe_false_starts called }

  recovery = ring.recover(geometry) else :unknown(ring_without_header(geometry))
  match recovery {
    :current(found) | :headless(found) => {
      var approved = approve(found, recovery is :headless(_), allow_loss, limits)
      wipe_false_starts(edit approved, limits)
      settle_head(approved.damaged)
      turn_every_sector(approved.damaged, approved.size, limits)
    }

    :unknown(empty) => {
      if not allow_loss { fail Unusable.damaged }
      empty.start_afresh()
    }
  }
}

spec fn has_vouched_for_all(limits: Limits) -> Bool {
  DamagedLog.check_nothing_is_hidden returned _
    and any Footprint.of(damaged, _) returned found {
      not damaged.allow_loss and not damaged.is_headless and found.fits(limits)
    }
}

// The sector that shows that the chip was used is erased last, so it never passes for a new one.
fn ring_without_header(geometry: Geometry) -> Ring fails Unusable | ChipFailed {
  if ring.names_other_geometry(geometry) { fail Unusable.wrong_geometry }
  Ring.first_after(geometry, ring.find_used_sector(geometry) else fail Unusable.unformatted)
}

// A chip that may be rewritten, and the bytes of its current values that fit in a group.
data Approved { damaged: DamagedLog, size: Int }

// Judges every record. It refuses limits that won't do, and then a loss that isn't allowed.
fn approve(found: Ring, is_headless: Bool, allow_loss: Bool, limits: Limits) -> Approved
    fails Refusal | Unusable | ChipFailed {
  // Without consent, it leaves no excess to be given up.
  claim if succeeds and not allow_loss { result.size <= limits.capacity }

  damaged = DamagedLog.of(found, is_headless, allow_loss)
  measured = Footprint.of(damaged, limits.max_group_size)
  if measured.refusal(limits) is some(refusal) { fail refusal }
  if not allow_loss and not measured.fits(limits) { fail Unusable.damaged }
  Approved { damaged, size: measured.size }
}

// Spoils the header at each cutoff, before the records that gave it away are marked or moved. A
// sector has at most one. That may change the verdicts, so the chip has to be approved again.
fn wipe_false_starts(edit approved: Approved, limits: Limits)
    fails Refusal | Unusable | ChipFailed {
  for _ in 0..approved.damaged.ring.used {
    damaged = approved.damaged
    cutoff = damaged.cutoff else return
    sector = damaged.ring.behind_head(cutoff.age)
    Flash.program(sector, cutoff.offset + 1, [u8(0); record.header_size - 1])
    approved = approve(damaged.ring, damaged.is_headless, damaged.allow_loss, limits)
  }
}

// Makes the marks that startup would have. If the power fails once the damage is gone, startup will
// take these sectors as they are, and no longer look for an unfinished group in them.
fn settle_head(damaged: DamagedLog) fails Unusable | ChipFailed {
  head = damaged.end_of(0)
  if head.ending is not :damaged and head.offset < head.end {
    settle(head.sector, head.offset, is_committed: false)
  }

  if damaged.group_start is some(start) { settle(head.sector, start, is_committed: true) }
  for age in 0..damaged.ring.used {
    for verdict in damaged.verdicts(age) {
      if verdict is :replaced(found) { mark(found.sector, found.offset, :retired) }
    }
  }

  // A bit of this status may have flipped to 0, and can't be set again.
  start = damaged.group_start else return
  var status = [flash.erased]
  Flash.read(head.sector, start, edit status)
  Flash.program(head.sector, start, [status[0] & Status.applied.byte])
}

// Damaged settings are given up until the rest fit. That goes a sector at a time, so that no part
// of a group that never counted is kept, and from the oldest, so that a cut doesn't change which.
fn turn_every_sector(damaged: DamagedLog, size: Int, limits: Limits) fails Unusable | ChipFailed {
  var turning = copy damaged.ring, kept_size = size

  // The lost head's turn is made again, since erasing the sector after it would destroy the sign
  // that it's lost. A header of zeros then stands for its records, until it's emptied in its turn.
  if damaged.is_headless {
    turning.start_repair_turn()
    Flash.program(turning.spare(), ring.header_size, [u8(0); record.header_size])
    turning.finish_turn(:sealed_repair)
  }

  for turns_left in reverse 0..turning.geometry.sector_count - 1 {
    turning.start_repair_turn()

    // The last turn empties the old head, or what stands for it.
    age = if damaged.is_headless { turns_left - 1 } else { turns_left }
    if 0 <= age < damaged.ring.used {
      keep: Keep = if kept_size <= limits.capacity {
        :all
      } else {
        :undamaged(damaged.suspect_tail(age, limits.max_group_size))
      }

      kept_size -= move_current(damaged, age, turning.spare(), limits.max_group_size, keep)
    }

    // A lost header may be written again just as it was. An earlier `Settings` would take that head
    // for its own, so it mustn't be open for appending.
    must_seal = damaged.is_headless and turns_left > 0
    turning.finish_turn(if must_seal { :sealed_repair } else { :repair })
  }
}

// Which of a sector's current values are kept, of those that fit in a group.
type Keep =
  | all
  | undamaged(Size)  // This is where the sector's suspect tail begins.

// Copies the values that are kept. Returns the size of those that would have fit, and weren't.
fn move_current(
  damaged: DamagedLog,
  age: Size,
  spare: Size,
  max_group_size: Size,
  keep: Keep,
) -> Int fails Unusable | ChipFailed {
  var moved = Writer.new(spare, ring.header_size), given_up = 0
  for verdict in damaged.verdicts(age) {
    decreases _rest.bytes_left()

    :current(found) = verdict else continue
    current = found.record
    if current.header.span() > max_group_size { continue }
    if keep is :undamaged(suspect_tail) and not is_undamaged(found, suspect_tail) {
      given_up += current.header.span()
      continue
    }

    moved.add(damaged_scan.header_for_copy(current).encode().le_bytes())
    moved.add_from_flash(current.sector, current.value_offset(), current.header.size)
  }

  _ = moved.finish()
  given_up
}
