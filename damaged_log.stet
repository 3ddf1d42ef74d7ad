// Decides which records of a damaged chip are settings' current values. It only reads.
//
// A record's replacement always comes after it, and sectors are reclaimed from the oldest. So a
// verdict depends only on what follows the record, and a repair that's cut short doesn't change it.
//
// A cutoff is different, since it may be an earlier record that gives it away. Once a repair has
// retired or moved that record, the cutoff couldn't be found again. So a repair begins by wiping
// the header at each cutoff, and then the records end there for good.

import ./damaged_scan { Ending, Mended, DamagedScan }
import ./flash { ChipFailed, Flash }
import ./hints { Wanted }
import ./problems { Unusable }
import ./record { Status }
import ./ring { Ring }
import ./scan { Record }

pub type DamagedLog {
  pub readonly ring: Ring,
  pub readonly is_headless: Bool,
  pub readonly allow_loss: Bool,
  // Where the head has a whole group that's committed and hasn't been applied.
  pub readonly group_start: Size? = none,
  // Where one sector's records are taken to end, though more can be read. See `find_false_start`.
  pub readonly cutoff: Cutoff? = none,
}

pub data Cutoff { age: Size, offset: Size, ending: Ending }

pub fn DamagedLog.of(ring: Ring, is_headless: Bool, allow_loss: Bool) -> DamagedLog
    fails Unusable | ChipFailed {
  if is_headless and not allow_loss { fail Unusable.damaged }
  var log = DamagedLog { ring, is_headless, allow_loss }
  log.group_start = log.find_group_start()
  log.cutoff = log.find_false_start(log.without_pending_group().has_duplicates())

  // The cutoff may have hidden the group.
  log.group_start = log.find_group_start()
  if not allow_loss { log.check_nothing_is_hidden() }
  log
}

// On a chip that startup has read to the end, there's no group or cutoff to look for.
pub fn DamagedLog.of_opened(ring: Ring) -> DamagedLog {
  DamagedLog { ring, is_headless: false, allow_loss: true }
}

fn DamagedLog.find_group_start(self) -> Size? fails ChipFailed {
  if @is_headless { none } else { @records(0).unapplied_group()?.record.offset }
}

// A group that never counted is hidden only by its first status, and damage to that can pass for a
// flipped bit in a true record's. But such a group has retired nothing, and nothing has replaced
// it. This returns the first status that may be one, in the newest sector that has any.
fn DamagedLog.find_false_start(self, has_duplicates: Bool) -> Cutoff? fails ChipFailed {
  for age in 0..@ring.used {
    for found in @records(age) {
      if found.has_final_status() { continue }
      if has_duplicates or (found.standing is :retired and not @has_later(age, found.record)) {
        return Cutoff { age, offset: found.record.offset, ending: :damaged }
      }
    }
  }

  none
}

// A group that never counted may also leave no sign but its size. It's the last in its sector, and
// a damaged status or a garbled header leads into it. So the records are suspect from the first of
// those that's within one group of where they end. This returns its offset, or else that end.
pub fn DamagedLog.suspect_tail(self, age: Size, max_group_size: Size) -> Size fails ChipFailed {
  end = @end_of(age).offset
  for found in @records(age) {
    start = found.record.offset
    if end - (start + found.record.header.span()) > max_group_size { continue }
    has_damaged_status = not found.has_final_status() and found.standing is not :committed
    if has_damaged_status or not damaged_scan.is_confirmed(found.record) { return start }
  }

  end
}

// Leaves out a group in the head that may not have retired what it replaces yet.
fn DamagedLog.without_pending_group(self) -> DamagedLog fails ChipFailed {
  for found in @records(0) {
    if found.standing is :committed or record.status_of(found.status) is some(:committed) {
      return DamagedLog {
        ..self,
        cutoff: Cutoff { age: 0, offset: found.record.offset, ending: :clean },
      }
    }
  }

  self
}

// Whether a value is marked as live, though a later record covers its key.
fn DamagedLog.has_duplicates(self) -> Bool fails Unusable | ChipFailed {
  lenient = DamagedLog { ..self, allow_loss: true }
  for age in 0..@ring.used {
    for verdict in lenient.verdicts(age) {
      decreases _rest.bytes_left()

      if verdict is :replaced(_) { return true }
    }
  }

  false
}

fn DamagedLog.has_later(self, age: Size, earlier: Record) -> Bool fails ChipFailed {
  for later_age in reverse 0..age + 1 {
    for found in @records(later_age) {
      is_later = later_age < age or found.record.offset > earlier.offset
      if is_later and found.record.header.covers(earlier.header.key) { return true }
    }
  }

  false
}

// Damage can pass for the end of a sector's records. A retired one with no replacement gives it
// away.
fn DamagedLog.check_nothing_is_hidden(self) fails Unusable | ChipFailed {
  for age in 0..@ring.used {
    var records = @records(age)
    @check_retired_were_replaced(age, edit records)
  }
}

fn DamagedLog.check_retired_were_replaced(self, age: Size, edit records: DamagedScan)
    fails Unusable | ChipFailed {
  // It never just stops at damage.
  claim if succeeds { records.ending is not :damaged }

  var batch = Batch {}
  loop {
    if records.offset >= batch.end { batch.refill(self, age, records, is_retired_value) }
    found = records.next() else break
    if is_retired_value(found) and batch.is_unreplaced(found) { fail Unusable.damaged }
  }

  if records.ending is :damaged { fail Unusable.damaged }
}

// The records of the sector that was the head this many turns ago.
fn DamagedLog.records(self, age: Size) -> DamagedScan fails ChipFailed {
  (end, ending) = if not @ring.is_readable(age) {
    (ring.header_size, Ending.damaged)
  } else if @cutoff is some(cutoff) and cutoff.age == age {
    (cutoff.offset, cutoff.ending)
  } else {
    (@ring.geometry.sector_size, Ending.clean)
  }

  DamagedScan {
    sector: @ring.behind_head(age),
    offset: ring.header_size,
    end,
    may_hold_group: age == 0 and @group_start is not none,
    ending,
  }
}

// Says where and why they end.
pub fn DamagedLog.end_of(self, age: Size) -> DamagedScan fails ChipFailed {
  var records = @records(age)
  while records.next() is not none {}
  records
}

pub type Verdict =
  | current(Mended)
  | replaced(Record)  // Startup could take it for live, but there's a later one.

// The verdicts on one sector's records. It fails where a setting may be lost, unless that's
// allowed.
pub type Verdicts { log: read DamagedLog, age: Size, records: DamagedScan, batch: Batch = Batch {} }

pub fn DamagedLog.verdicts(self, age: Size) -> Verdicts fails ChipFailed {
  Verdicts { log: self, age, records: @records(age) }
}

pub Verdicts is Iterator {
  fn next(edit self) -> Verdict? fails Unusable | ChipFailed uses Flash {
    // Without consent, a sector's verdicts never just stop at damage.
    claim if succeeds and result is none and not @log.allow_loss { @records.ending is not :damaged }

    // A record whose status says retired is never current, and nor is a removal.
    claim if succeeds and result is some(:current(kept)) {
      kept.record.header.kind is not :removal | :range_removal(_)
        and any DamagedScan.next returned some(found) {
          found == kept and found.standing is not :retired
        }
    }

    claim if succeeds and result is not none { 0 <= @bytes_left() < (old self).bytes_left() }

    loop {
      if @records.offset >= @batch.end { @batch.refill(@log, @age, @records, is_unretired_value) }
      found = @records.next() else break
      if not is_unretired_value(found) { continue }
      if not @batch.is_unreplaced(found) {
        if @log.would_look_live(found) { return :replaced(found.record) }
        continue
      }

      is_sure = match found.standing {
        :applied => true
        :committed | :doubtful => not @batch.may_be_hidden
        :retired => false
      }

      if is_sure and not @records.casts_doubt_on(found.record) { return :current(found) }
      if not @log.allow_loss { fail Unusable.damaged }
    }

    if @records.ending is :damaged and not @log.allow_loss { fail Unusable.damaged }
    none
  }
}

pub spec fn Verdicts.bytes_left(self) -> Int { @records.end - @records.offset }

// Once the real group is applied, startup would take a status that's flipped to `committed` for
// one.
fn DamagedLog.would_look_live(self, found: Mended) -> Bool {
  found.standing is :applied
    or (@group_start is not none and record.status_of(found.status) is some(:committed))
}

// These two kinds are never in one batch, since the repeated keys of retired values would keep it
// small.
fn is_retired_value(found: Mended) -> Bool {
  not found.record.header.kind.is_removal() and found.status == Status.retired.byte
}

fn is_unretired_value(found: Mended) -> Bool {
  not found.record.header.kind.is_removal() and found.status != Status.retired.byte
}

// Some of a sector's records, whose replacements were looked for in one pass over the later ones.
type Batch {
  // The offset after the last of them.
  end: Size = 0,
  // Their keys that have no later record, and whether damage could be hiding one.
  unreplaced: Wanted = Wanted.new(),
  may_be_hidden: Bool = false,
}

fn Batch.is_unreplaced(self, found: Mended) -> Bool { @unreplaced.has(found.record.header.key) }

// Takes in as many of the next records of one kind as a pass can look for, and makes that pass.
fn Batch.refill(
  edit self,
  log: DamagedLog,
  age: Size,
  records: DamagedScan,
  belongs: fn(Mended) -> Bool,
) fails ChipFailed {
  @unreplaced = Wanted.new()
  @end = records.offset
  var later = copy records
  while later.next() is some(found) {
    key = found.record.header.key
    if @unreplaced.has_any_in(key, found.record.header.last_key()) { break }
    if belongs(found) {
      @unreplaced.add(key)
      if not @unreplaced.has(key) { break }
    }

    @end = later.offset
  }

  @may_be_hidden = log.is_headless
  for later_age in reverse 0..age + 1 {
    later = if later_age == age {
      DamagedScan { ..records, offset: @end }
    } else {
      log.records(later_age)
    }

    while not @unreplaced.is_empty() and later.next() is some(found) {
      @unreplaced.cross_off_range(found.record.header.key, found.record.header.last_key())
    }

    if @unreplaced.is_empty() { return }
    if later.ending is :damaged { @may_be_hidden = true }
  }
}
