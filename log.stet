// The records in the ring's sectors. Each setting has at most one that's live.

import ./flash { ChipFailed, Flash }
import ./problems { Unusable }
import ./record { Header }
import ./ring { Ring }
import ./scan { Record, Scan, mark }
import ./value { Change }
import ./writer { Writer }

pub type Log {
  pub readonly ring: Ring,
  // Where the next group goes. It's the end of the sector if the head can't take any more.
  end: Size = ring.header_size,
  // The bytes that live records take up, in all sectors.
  pub readonly live_size: Int = 0,
}

pub fn Log.format() -> Log fails ChipFailed { Log { ring: Ring.format() } }

// Works out the state from the chip alone, and finishes applying a group that was committed.
pub fn Log.open() -> Log fails Unusable | ChipFailed {
  opened = Ring.open() catch Unusable.unformatted {
    // A new ring has only one header, and losing it mustn't pass for a chip that was never used.
    fail if has_any_record() { Unusable.damaged } else { Unusable.unformatted }
  }

  var log = Log { ring: opened }
  sector_size = log.ring.geometry.sector_size
  var head = Scan { sector: log.ring.head, offset: ring.header_size, end: sector_size }
  var unapplied: Size? = none
  while head.next() is some(found) {
    if found.header.status is :committed { unapplied = found.offset }
  }

  if unapplied is some(start) {
    log.end = start
    log.finish_applying(head.offset)
  }

  // Nothing can be written after a torn group, or while a turn is unfinished. The next save turns.
  can_append = not log.ring.is_turning() and head.is_rest_blank()
  log.end = if can_append { head.offset } else { sector_size }
  for age in 0..log.ring.used {
    for found in log.records(age) {
      if found.is_live() { log.live_size += found.header.span() }
    }
  }

  log
}

fn has_any_record() -> Bool fails ChipFailed {
  geometry = Flash.geometry()
  for sector in 0..geometry.sector_count {
    var records = Scan { sector, offset: ring.header_size, end: geometry.sector_size }
    first = records.next() catch Unusable(_) { continue }
    if first is not none { return true }
  }

  false
}

// Retires what the group at `end` replaces. Unlike `append`, it may meet a record that was being
// retired when the power failed.
fn Log.finish_applying(self, group_end: Size) fails Unusable | ChipFailed {
  for added in Scan { sector: @ring.head, offset: @end, end: group_end } {
    for age in 0..@ring.used {
      for found in @records(age) {
        if found.header.key == added.header.key and found.header.status is not :retired {
          mark(found.sector, found.offset, :retired)
        }
      }
    }
  }

  mark(@ring.head, @end, :applied)
}

// Returns a setting's live record.
pub fn Log.find(self, key: u16) -> Record? fails Unusable | ChipFailed {
  // The settings that change most are in the newest sectors.
  for age in 0..@ring.used {
    for found in @records(age) {
      if found.header.key == key and found.is_live() { return found }
    }
  }

  none
}

// What `append` would write, and what `live_size` would be afterward.
pub data Plan { size: Int, live_size: Int }

pub fn Log.plan(self, changes: [Change]) -> Plan fails Unusable | ChipFailed {
  var plan = Plan { size: 0, live_size: @live_size }
  for index, change in changes {
    if is_overridden(changes, index) { continue }
    current = @find(change.key())
    if is_already_so(change, current) { continue }
    plan.size += change.span()
    if current is some(replaced) { plan.live_size -= replaced.header.span() }
    if change is :set(_, _) { plan.live_size += change.span() }
  }

  plan
}

// Writes the changes that make a difference, as one group. There must be some, and the head must
// have room for them.
pub fn Log.append(edit self, changes: [Change]) fails Unusable | ChipFailed {
  var group = Writer.new(@ring.head, @end)
  for index, change in changes {
    if is_overridden(changes, index) or is_already_so(change, @find(change.key())) { continue }
    change.with_contents((kind, bytes) => {
      header = Header {
        status: if group.offset() == @end { :uncommitted } else { :applied },
        key: change.key(),
        kind,
        size: bytes.size,
        checksum: record.checksum(bytes),
      }

      group.add(header.encode().le_bytes())
      group.add(bytes)
    })
  }

  group_end = group.finish()
  mark(@ring.head, @end, :committed)

  // The group is still beyond `end`, so `find` sees only what it replaces.
  for added in Scan { sector: @ring.head, offset: @end, end: group_end } {
    if @find(added.header.key) is some(replaced) {
      mark(replaced.sector, replaced.offset, :retired)
      @live_size -= replaced.header.span()
    }

    if added.header.kind is not :removal { @live_size += added.header.span() }
  }

  mark(@ring.head, @end, :applied)
  @end = group_end
}

// Reclaims sectors until the head has room. Within the limits, one round is always enough, unless
// the chip has changed under us so that more is live than was counted.
pub fn Log.make_room(edit self, size: Int) fails Unusable | ChipFailed {
  for _ in 1..@ring.geometry.sector_count {
    if @room() >= size { return }
    @turn()
  }

  if @room() < size { fail Unusable.damaged }
}

// The bytes that can still be appended to the head.
fn Log.room(self) -> Int { @ring.geometry.sector_size - @end }

// Starts a new head, and moves the oldest sector's live records there if no other would be spare.
// They always fit, since they came from a sector of the same size.
fn Log.turn(edit self) fails Unusable | ChipFailed {
  @ring.start_turn()
  var moved = Writer.new(@ring.spare(), ring.header_size)
  if @ring.due_for_reclaim() is not none {
    for found in @records(@ring.used - 1) {
      if found.is_live() {
        moved.add_from_flash(found.sector, found.offset, found.header.span())
      }
    }
  }

  end = moved.finish()
  @ring.finish_turn()
  @end = end
}

// The records of the sector that was the head this many turns ago.
fn Log.records(self, age: Size) -> Scan {
  require age < @ring.used

  end = if age == 0 { @end } else { @ring.geometry.sector_size }
  Scan { sector: @ring.behind_head(age), offset: ring.header_size, end }
}

fn is_overridden(changes: [Change], index: Size) -> Bool {
  require index < changes.size

  key = changes[index].key()
  changes[index + 1..].any(later => later.key() == key)
}

fn is_already_so(change: Change, current: Record?) -> Bool fails ChipFailed {
  found = current else return change is :remove(_)
  change.with_contents((kind, bytes) => found.holds(kind, bytes))
}
