// Rewrites a damaged chip. That's one round of turns, which move only the values that it can vouch
// for. Each takes effect with its header, as any turn does, and startup goes on reporting damage
// for as long as a damaged sector is in use.
//
// It reads the chip through counterparts of the modules that a sound chip is read through:
// - damaged_ring.stet finds the sectors that are in use.
// - damaged_scan.stet reads one sector's records.
// - damaged_log.stet decides which of those are current.

import ./flash { ChipFailed, Flash, Geometry }
import ./limits { Limits }
import ./log
import ./damaged_scan { Mended }
import ./problems { Refusal, Unusable }
import ./record { Status }
import ./ring { Ring }
import ./damaged_log { DamagedLog }
import ./scan { mark, settle }
import ./writer { Writer }

pub fn rewrite(geometry: Geometry, limits: Limits, allow_loss: Bool)
    fails Refusal | Unusable | ChipFailed {
  // Without consent, nothing is written or erased until every record has been judged strictly.
  claim before Flash.program { allow_loss or has_vouched_for_all() }
  claim before Flash.erase { allow_loss or has_vouched_for_all() }

  // A refusal erases nothing. It writes nothing either, unless it comes from a later check, after a
  // wipe.
  claim if fails Refusal { Flash.erase never called }
  claim if fails Refusal { Flash.program never called or wipe_false_starts called }

  recovery = ring.recover(geometry) else :unknown(ring_without_header(geometry))
  match recovery {
    :current(found) | :headless(found) => {
      var damaged = DamagedLog.of(found, recovery is :headless(_), allow_loss)
      var excess = check_limits(damaged, limits)
      wipe_false_starts(edit damaged, limits, edit excess)
      settle_head(damaged)
      turn_every_sector(damaged, limits.max_group_size, edit excess)
    }

    :unknown(empty) => {
      if not allow_loss { fail Unusable.damaged }
      empty.start_afresh()
    }
  }
}

spec fn has_vouched_for_all() -> Bool {
  DamagedLog.check_nothing_is_hidden returned _ and any check_limits(damaged, _) returned _ {
    not damaged.allow_loss and not damaged.is_headless
  }
}

// The sector that shows that the chip was used is erased last, so it never passes for a new one.
fn ring_without_header(geometry: Geometry) -> Ring fails Unusable | ChipFailed {
  if ring.names_other_geometry(geometry) { fail Unusable.wrong_geometry }
  Ring.first_after(geometry, log.find_used_sector(geometry) else fail Unusable.unformatted)
}

// Damaged settings are given up until the excess is gone. That goes a sector at a time, so that no
// part of a group that never counted is kept, and from the oldest, so that a cut doesn't change
// which.
fn turn_every_sector(damaged: DamagedLog, max_group_size: Size, edit excess: Int)
    fails Unusable | ChipFailed {
  var turning = copy damaged.ring

  // The lost head's turn is made again, since erasing the sector after it would destroy the sign
  // that it's lost. A header of zeros then stands for its records, until it's emptied in its turn.
  if damaged.is_headless {
    turning.start_repair_turn()
    Flash.program(turning.spare(), ring.header_size, [u8(0); record.header_size])
    turning.finish_turn(:sealed_repair)
  }

  for turns_left in reverse 0..turning.geometry.sector_count - 1 {
    turning.start_repair_turn()

    // The last turn empties the old head, or what stands for it.
    age = if damaged.is_headless { turns_left - 1 } else { turns_left }
    if 0 <= age < damaged.ring.used {
      tail: Size? = if excess > 0 { damaged.doubtful_tail(age, max_group_size) } else { none }
      excess -= move_current(damaged, age, turning.spare(), max_group_size, tail)
    }

    // A lost header may be written again just as it was. An earlier `Settings` would take that head
    // for its own, so it mustn't be open for appending.
    must_seal = damaged.is_headless and turns_left > 0
    turning.finish_turn(if must_seal { :sealed_repair } else { :repair })
  }
}

// Refuses limits that the undamaged settings don't fit. Damaged ones that don't fit are given up,
// and this returns the bytes by which those that fit in a group exceed the capacity.
//
// It reads every verdict, so a loss that isn't allowed is refused here too, before any write.
pub fn check_limits(damaged: DamagedLog, limits: Limits) -> Int
    fails Refusal | Unusable | ChipFailed {
  // Without consent, it leaves no excess to be given up.
  claim if succeeds and not damaged.allow_loss { result <= 0 }

  var kept_size = 0, undamaged_size = 0, has_oversized = false
  for age in 0..damaged.ring.used {
    tail = damaged.doubtful_tail(age, limits.max_group_size)
    for verdict in damaged.verdicts(age) {
      decreases _rest.bytes_left()

      :current(found) = verdict else continue
      span = found.record.header.span()
      if span > limits.max_group_size {
        if found.record.is_intact() { fail Refusal.bad_max_group_size }
        has_oversized = true
        continue
      }

      kept_size += span
      if is_undamaged(found, tail) { undamaged_size += span }
    }
  }

  if undamaged_size > limits.capacity { fail Refusal.full }
  excess = kept_size - limits.capacity
  if (has_oversized or excess > 0) and not damaged.allow_loss { fail Unusable.damaged }
  excess
}

fn is_undamaged(found: Mended, doubtful_tail: Size) -> Bool fails ChipFailed {
  found.standing is not :doubtful
    and found.record.offset < doubtful_tail
    and found.record.is_intact()
}

// Spoils the header at each cutoff, before the records that gave it away are marked or moved. A
// sector has at most one.
fn wipe_false_starts(edit damaged: DamagedLog, limits: Limits, edit excess: Int)
    fails Refusal | Unusable | ChipFailed {
  for _ in 0..damaged.ring.used {
    cutoff = damaged.cutoff else return
    sector = damaged.ring.behind_head(cutoff.age)
    Flash.program(sector, cutoff.offset + 1, [u8(0); record.header_size - 1])
    damaged = DamagedLog.of(damaged.ring, damaged.is_headless, damaged.allow_loss)
    excess = check_limits(damaged, limits)
  }
}

// Makes the marks that startup would have. If the power fails once the damage is gone, startup will
// take these sectors as they are, and no longer look for an unfinished group in them.
fn settle_head(damaged: DamagedLog) fails Unusable | ChipFailed {
  head = damaged.end_of(0)
  if head.ending is not :damaged and head.offset < head.end {
    settle(head.sector, head.offset, is_committed: false)
  }

  if damaged.group_start is some(start) { settle(head.sector, start, is_committed: true) }
  for age in 0..damaged.ring.used {
    for verdict in damaged.verdicts(age) {
      if verdict is :replaced(found) { mark(found.sector, found.offset, :retired) }
    }
  }

  // A bit of this status may have flipped to 0, and can't be set again.
  start = damaged.group_start else return
  var status = [flash.erased]
  Flash.read(head.sector, start, edit status)
  Flash.program(head.sector, start, [status[0] & Status.applied.byte])
}

// Copies the current values that fit in a group. If it's given the sector's doubtful tail, it
// leaves the damaged ones behind too, and returns their size.
fn move_current(
  damaged: DamagedLog,
  age: Size,
  spare: Size,
  max_group_size: Size,
  doubtful_tail: Size?,
) -> Int fails Unusable | ChipFailed {
  var moved = Writer.new(spare, ring.header_size), given_up = 0
  for verdict in damaged.verdicts(age) {
    decreases _rest.bytes_left()

    :current(found) = verdict else continue
    current = found.record
    if current.header.span() > max_group_size { continue }
    if doubtful_tail is some(tail) and not is_undamaged(found, tail) {
      given_up += current.header.span()
      continue
    }

    moved.add(damaged_scan.header_for_copy(current).encode().le_bytes())
    moved.add_from_flash(current.sector, current.value_offset(), current.header.size)
  }

  _ = moved.finish()
  given_up
}
