// Opens the log, and finishes what a power cut left undone.

part of log

// Works out the state from the chip alone, and finishes applying a group that was committed.
pub fn Log.open(geometry: Geometry) -> Log fails Unusable | ChipFailed {
  claim if succeeds { result.ring.geometry == geometry }
  claim if succeeds { live_records_fit(result.largest_at_startup) }
  claim if succeeds { not has_write_failed() }

  // It never writes a record, and only finishes a group that it has seen committed.
  claim never uses Flash.program except [Ring.open, mark, settle]
  claim before mark(_, _, status) { status is :retired | :applied }
  claim never uses mark except [Log.finish_applying]
  claim before Log.finish_applying(log, _) {
    any Scan.next returned some(found) {
      found.header.status is :committed
        and found.sector == log.ring.head
        and found.offset == log.end
    }
  }

  // It settles a group as committed only if it read it so, and does that before it retires
  // anything.
  claim before settle(sector, offset, is_committed) {
    if is_committed {
      any Scan.next returned some(found) {
        found.header.status is :committed and found.sector == sector and found.offset == offset
      }
    }
  }

  claim before Log.finish_applying(log, _) { settle(log.ring.head, log.end, true) returned _ }

  opened = Ring.open(geometry) catch Unusable.unformatted {
    // A new ring has only one header, and losing it mustn't pass for a chip that was never used.
    was_used = ring.find_used_sector(geometry) is not none
    fail if was_used { Unusable.damaged } else { Unusable.unformatted }
  }

  var log = Log { ring: opened }
  sector_size = geometry.sector_size
  var head = Scan { sector: log.ring.head, offset: ring.header_size, end: sector_size }
  var unapplied: Size? = none
  while head.next() is some(found) {
    invariant head.sector == log.ring.head
    invariant if unapplied is some(start) {
      any Scan.next returned some(seen) {
        seen.header.status is :committed and seen.sector == head.sector and seen.offset == start
      }
    }

    if found.header.status is :committed { unapplied = found.offset }
  }

  if unapplied is some(start) {
    settle(head.sector, start, is_committed: true)
    log.end = start
    log.finish_applying(head.offset)
  }

  // Nothing can be written after a torn group, or while a turn is unfinished. The next save turns.
  can_append = not log.ring.is_turning() and head.is_rest_blank()
  if not can_append and head.offset < sector_size {
    settle(head.sector, head.offset, is_committed: false)
  }

  log.end = if can_append { head.offset } else { sector_size }
  for age in reverse 0..log.ring.used {
    for found in log.records(age) {
      if not found.is_live() { continue }
      log.live_size += found.header.span()
      log.largest_at_startup = max(log.largest_at_startup, found.header.span())
      log.hints.note_at(found.header.key, found.sector, found.offset)
    }
  }

  log
}

// Retires what the group at `end` replaces, looking for many of its keys in each pass.
fn Log.finish_applying(self, group_end: Size) fails Unusable | ChipFailed {
  // The group is marked as applied last, once there's been a pass for each key that was read from
  // it.
  claim before mark { mark(status: :applied) never called }
  claim before mark(sector, offset, status) {
    status is :retired
      or (status is :applied
        and sector == @ring.head
        and offset == @end
        and every Wanted.add(_, key) returned _ { was_retired(key) })
  }

  // It retires a range only as the record that it has just read says.
  claim before Log.retire_all(_, retiring) {
    if retiring is :range(first, last) {
      last Scan.next returned some(added)
        and added.sector == @ring.head
        and added.offset >= @end
        and added.header.key == first
        and added.header.kind == :range_removal(last)
    }
  }

  claim if succeeds { mark(@ring.head, @end, :applied) returned _ }
  claim if succeeds { not has_write_failed() }

  var wanted = Wanted.new()
  for added in Scan { sector: @ring.head, offset: @end, end: group_end } {
    invariant every Wanted.add(_, key) returned _ { wanted.has(key) or was_retired(key) }

    if added.header.kind is :range_removal(last) {
      @retire_all(:range(added.header.key, last))
      continue
    }

    wanted.add(added.header.key)
    if wanted.has(added.header.key) { continue }
    @retire_all(:keys(wanted))
    wanted = Wanted.new()
    wanted.add(added.header.key)
  }

  @retire_all(:keys(wanted))
  mark(@ring.head, @end, :applied)
}
