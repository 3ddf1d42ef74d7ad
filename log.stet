// The records in the ring's sectors. Each setting has at most one that's live.

import ./flash { ChipFailed, Flash, Geometry }
import ./hints { Hints, Wanted }
import ./problems { Unusable }
import ./record { Header, Kind, Status }
import ./ring { Ring }
import ./scan { Record, Scan, mark, settle }
import ./terms {
  changes_nothing, chip_holds, counts, grows_nothing, has_copied_live_records, has_found_setting_in,
  has_met_unapplied_group, has_switched_up_to, has_write_failed, is_value_in, is_within,
  live_records_fit, moved_size, stored_size, was_found_done, was_retired, was_written, written_size,
}
import ./value { Change }
import ./writer { Writer }

pub type Log {
  pub readonly ring: Ring,
  // Where the next group goes. It's the end of the sector if the head can't take any more.
  end: Size = ring.header_size,
  // The bytes that live records take up, in all sectors.
  pub readonly live_size: Int = 0,
  // The bytes that the largest of them took up when the log was opened.
  pub readonly largest_at_startup: Size = 0,
  hints: Hints = Hints.new(),
}

pub fn Log.format(geometry: Geometry) -> Log fails ChipFailed {
  Log { ring: Ring.format(geometry) }
}

// Works out the state from the chip alone, and finishes applying a group that was committed.
pub fn Log.open(geometry: Geometry) -> Log fails Unusable | ChipFailed {
  claim if succeeds { result.ring.geometry == geometry }
  claim if succeeds { live_records_fit(result.largest_at_startup) }
  claim if succeeds { not has_write_failed() }

  // It never writes a record, and only finishes a group that it has seen committed.
  claim never uses Flash.program except [Ring.open, mark, settle]
  claim before mark(_, _, status) { status is :retired | :applied }
  claim never uses mark except [Log.finish_applying]
  claim before Log.finish_applying(log, _) {
    any Scan.next returned some(found) {
      found.header.status is :committed
        and found.sector == log.ring.head
        and found.offset == log.end
    }
  }

  // It settles a group as committed only if it read it so, and does that before it retires
  // anything.
  claim before settle(sector, offset, is_committed) {
    if is_committed {
      any Scan.next returned some(found) {
        found.header.status is :committed and found.sector == sector and found.offset == offset
      }
    }
  }

  claim before Log.finish_applying(log, _) { settle(log.ring.head, log.end, true) returned _ }

  opened = Ring.open(geometry) catch Unusable.unformatted {
    // A new ring has only one header, and losing it mustn't pass for a chip that was never used.
    fail if find_used_sector(geometry) is none { Unusable.unformatted } else { Unusable.damaged }
  }

  var log = Log { ring: opened }
  sector_size = geometry.sector_size
  var head = Scan { sector: log.ring.head, offset: ring.header_size, end: sector_size }
  var unapplied: Size? = none
  while head.next() is some(found) {
    invariant head.sector == log.ring.head
    invariant if unapplied is some(start) {
      any Scan.next returned some(seen) {
        seen.header.status is :committed and seen.sector == head.sector and seen.offset == start
      }
    }

    if found.header.status is :committed { unapplied = found.offset }
  }

  if unapplied is some(start) {
    settle(head.sector, start, is_committed: true)
    log.end = start
    log.finish_applying(head.offset)
  }

  // Nothing can be written after a torn group, or while a turn is unfinished. The next save turns.
  can_append = not log.ring.is_turning() and head.is_rest_blank()
  if not can_append and head.offset < sector_size {
    settle(head.sector, head.offset, is_committed: false)
  }

  log.end = if can_append { head.offset } else { sector_size }
  for age in reverse 0..log.ring.used {
    for found in log.records(age) {
      if not found.is_live() { continue }
      log.live_size += found.header.span()
      log.largest_at_startup = max(log.largest_at_startup, found.header.span())
      log.hints.note_at(found.header.key, found.sector, found.offset)
    }
  }

  log
}

// Returns a sector that shows that the chip has held settings.
pub fn find_used_sector(geometry: Geometry) -> Size? fails ChipFailed {
  for sector in 0..geometry.sector_count {
    if ring.has_older_header(sector) or ring.was_turning(sector) { return sector }
    if scan.holds_whole_record(sector, geometry.sector_size) { return sector }
  }

  none
}

// Checks that the chip hasn't been formatted since the log was opened.
pub fn Log.check_is_current(edit self) fails Unusable | ChipFailed {
  claim @live_size == old @live_size and @ring.geometry == old @ring.geometry

  @ring.check_is_current()

  // A format that finds no header starts the sequence again, so it may have written this very
  // header. Then only the missing records give it away.
  sector_size = @ring.geometry.sector_size
  if @ring.used == 1 and (@live_size > 0 or ring.header_size < @end < sector_size) {
    first_header = Scan { ..@records(0), end: ring.header_size + record.header_size }
    if first_header.is_rest_blank() { fail Unusable.reformatted }
  }

  // As at startup, nothing is appended while a turn is unfinished.
  if @ring.is_turning() { @end = sector_size }
}

// Retires what the group at `end` replaces, looking for many of its keys in each pass.
fn Log.finish_applying(self, group_end: Size) fails Unusable | ChipFailed {
  // The group is marked as applied last, once there's been a pass for each key that was read from
  // it.
  claim before mark { mark(status: :applied) never called }
  claim before mark(sector, offset, status) {
    status is :retired
      or (status is :applied
        and sector == @ring.head
        and offset == @end
        and every Wanted.add(_, key) returned _ { was_retired(key) })
  }

  // It retires a range only as the record that it has just read says.
  claim before Log.retire_range(_, first, last) {
    last Scan.next returned some(added)
      and added.sector == @ring.head
      and added.offset >= @end
      and added.header.key == first
      and added.header.kind == :range_removal(last)
  }

  claim if succeeds { mark(@ring.head, @end, :applied) returned _ }
  claim if succeeds { not has_write_failed() }

  var wanted = Wanted.new()
  for added in Scan { sector: @ring.head, offset: @end, end: group_end } {
    invariant every Wanted.add(_, key) returned _ { wanted.has(key) or was_retired(key) }

    if added.header.kind is :range_removal(last) {
      @retire_range(added.header.key, last)
      continue
    }

    wanted.add(added.header.key)
    if wanted.has(added.header.key) { continue }
    @retire_all(wanted)
    wanted = Wanted.new()
    wanted.add(added.header.key)
  }

  @retire_all(wanted)
  mark(@ring.head, @end, :applied)
}

// Unlike `search`, this may meet a record that was being retired when the power failed.
fn Log.retire_all(self, wanted: Wanted) fails Unusable | ChipFailed {
  // It retires the records that it reads with those keys, and never the group's own.
  claim before mark(sector, offset, status) {
    status is :retired
      and (sector != @ring.head or offset < @end)
      and last Scan.next returned some(found)
      and found.sector == sector
      and found.offset == offset
      and wanted.has(found.header.key)
  }

  claim if succeeds {
    after Scan.next returned next {
      if next is some(found) and wanted.has(found.header.key) {
        found.header.status is :retired or mark(found.sector, found.offset, :retired) returned _
      }
    }
  }

  claim if succeeds { not has_write_failed() }
  claim before mark { not has_met_unapplied_group() }

  for age in 0..@ring.used {
    for found in @records(age) {
      found.check_group_applied()
      if wanted.has(found.header.key) and found.header.status is not :retired {
        mark(found.sector, found.offset, :retired)
      }
    }
  }
}

// Retires the values in a range, for the group at `end`. This too may meet one that's half retired.
fn Log.retire_range(self, first: u16, last: u16) fails Unusable | ChipFailed {
  // It touches no record outside the range, and never the group's own.
  claim before mark(sector, offset, status) {
    status is :retired
      and (sector != @ring.head or offset < @end)
      and last Scan.next returned some(found)
      and found.sector == sector
      and found.offset == offset
      and first <= found.header.key <= last
  }

  // No value that it reads in the range is left live.
  claim if succeeds {
    after Scan.next returned next {
      if next is some(found) and is_value_in(found, first, last) {
        found.header.status is :retired or mark(found.sector, found.offset, :retired) returned _
      }
    }
  }

  claim if succeeds { not has_write_failed() }
  claim before mark { not has_met_unapplied_group() }

  for age in 0..@ring.used {
    for found in @records(age) {
      found.check_group_applied()
      if found.header.kind.is_removal() or found.header.status is :retired { continue }
      if first <= found.header.key <= last { mark(found.sector, found.offset, :retired) }
    }
  }
}

// Returns a setting's live record. If that takes a search, it also looks for the keys of the
// changes that are coming, so that a group doesn't need a pass over the chip for each change.
pub fn Log.find(edit self, key: u16, coming: [Change] = []) -> Record? fails Unusable | ChipFailed {
  claim if succeeds and result is some(found) {
    found.header.key == key
      and found.header.status is :applied
      and found.header.kind is not :removal | :range_removal(_)
  }

  claim every image: List<List<u8>> {
    if succeeds and chip_holds(image) and result is some(found) { is_within(found, image) }
  }

  claim if succeeds { not has_met_unapplied_group() }

  if @hints.get(key) is :unknown {
    var wanted = Wanted.new()
    wanted.add(key)
    for change in coming.first_items(hints.slot_count - 1) {
      if @hints.get(change.key()) is :unknown { wanted.add(change.key()) }
    }

    @search(edit wanted)
  }

  :at(sector, offset) = @hints.get(key) else return none
  var records = Scan { sector, offset, end: @ring.geometry.sector_size }
  found = records.next() else fail Unusable.damaged
  if found.header.key != key or not found.is_live() { fail Unusable.damaged }
  found
}

// Leaves a hint for each key that's wanted.
fn Log.search(edit self, edit wanted: Wanted) fails Unusable | ChipFailed {
  // The settings that change most are in the newest sectors.
  for age in 0..@ring.used {
    for found in @records(age) {
      found.check_group_applied()
      if not wanted.has(found.header.key) or not found.is_live() { continue }
      @hints.note_at(found.header.key, found.sector, found.offset)
      wanted.cross_off(found.header.key)
      if wanted.is_empty() { return }
    }
  }

  @hints.note_all_absent(wanted)
}

// What one of a group's changes would do.
type Effect = nothing | adds | replaces(Record)

fn Log.effect_of(edit self, changes: [Change], index: Size) -> Effect fails Unusable | ChipFailed {
  require index < changes.size
  claim every image: List<List<u8>> {
    if succeeds and chip_holds(image) and changes_nothing(changes, image) { result is :nothing }
  }

  claim every image: List<List<u8>> {
    if succeeds and chip_holds(image) and result is :nothing and counts(changes, index) {
      was_found_done(changes[index], image)
    }
  }

  change = changes[index]
  later = changes[index + 1..]
  if later.any(other => other.key() == change.key()) { return :nothing }
  current = @find(change.key(), later) else {
    return if change is :remove(_) { :nothing } else { :adds }
  }

  is_same = change.with_contents((kind, bytes) => current.holds(kind, bytes))
  if is_same { :nothing } else { :replaces(current) }
}

// What `append` would write, and what `live_size` would be afterward.
pub data Plan { size: Size, live_size: Int }

pub fn Log.plan(edit self, changes: [Change]) -> Plan fails Unusable | ChipFailed {
  claim if succeeds { result.size <= changes.sum(change => change.span()) }
  claim if succeeds {
    result.live_size <= @live_size + changes.sum(change => stored_size(change))
  }

  claim if succeeds and grows_nothing(changes) { result.live_size <= @live_size }
  claim if succeeds and result.size == 0 { result.live_size == @live_size }
  claim every image: List<List<u8>> {
    if succeeds and chip_holds(image) and changes_nothing(changes, image) { result.size == 0 }
  }

  claim every image: List<List<u8>> {
    if succeeds and chip_holds(image) and result.size == 0 {
      every index in 0..changes.size {
        if counts(changes, index) { was_found_done(changes[index], image) }
      }
    }
  }

  var plan = Plan { size: 0, live_size: @live_size }
  for index, change in changes {
    effect = @effect_of(changes, index)
    if effect is :nothing { continue }
    plan.size += change.span()
    if effect is :replaces(replaced) { plan.live_size -= replaced.header.span() }
    if change is :set(_, _) { plan.live_size += change.span() }
  }

  plan
}

// Writes the changes that make a difference, as one group.
pub fn Log.append(edit self, changes: [Change], plan: Plan) fails Unusable | ChipFailed {
  proved require 0 < plan.size <= @room()
  claim if succeeds { not has_write_failed() }
  claim @live_size == if succeeds { plan.live_size } else { old @live_size }

  // Whatever the reads return, the records stay inside the place that was planned for them, and
  // they're only committed if they fill it.
  claim before Flash.program(sector, offset, bytes) {
    Log.write_group returned _
      or (sector == old @ring.head
        and offset >= old @end
        and offset + bytes.size <= old @end + plan.size)
  }

  claim before mark {
    last Log.write_group returned end and end == old @end + plan.size
  }

  // The steps come in order, and each only starts once the one before it has finished.
  claim before mark(sector, offset, status) {
    is_group = sector == old @ring.head and offset == old @end
    match status {
      :committed => is_group and Log.write_group returned _ and mark never called
      :retired => mark(status: :committed) returned _ and mark(status: :applied) never called
      :applied =>
        is_group and mark(status: :committed) returned _ and Log.retire_replaced returned _
      :uncommitted | :half_retired | :half_retired_2 => false
    }
  }

  claim before Log.write_group { mark never called and Log.write_group never called }
  claim never uses Flash.program except [Log.write_group, mark]
  claim if succeeds { mark(status: :applied) returned _ }

  group_end = @write_group(changes, plan.size)
  mark(@ring.head, @end, :committed)
  @retire_replaced(changes, group_end)
  mark(@ring.head, @end, :applied)
  @end = group_end
  @live_size = plan.live_size
}

// Writes the group's records, where no reader sees them yet, and returns the offset after them.
//
// There's no memory to keep the plan's decisions in, so they're made again. If a bit has flipped
// since, they may not add up to `size`, and then the save fails before it's committed.
fn Log.write_group(edit self, changes: [Change], size: Size) -> Size fails Unusable | ChipFailed {
  claim if succeeds { not has_write_failed() }

  // Each write follows the one before, from the end of the head on, and the first leaves the
  // group's status blank.
  claim before Flash.program(sector, offset, bytes) {
    sector == old @ring.head
      and offset == old @end + written_size()
      and written_size() + bytes.size <= size
      and if offset == old @end { bytes.first() == 0xff }
  }

  // Nothing is left in the buffer, and no change that makes a difference is left out.
  claim if succeeds { result == @end + size and written_size() == size }
  claim if succeeds {
    every index in 0..changes.size {
      any Log.effect_of(_, _, asked) returned effect {
        asked == index and (effect is :nothing or was_written(changes[index]))
      }
    }
  }

  var group = Writer.new(@ring.head, @end)
  for index, change in changes {
    invariant group.sector == @ring.head and group.start == @end + written_size()
    invariant written_size() >= 0 and written_size() + group.filled <= size
    invariant if written_size() == 0 and group.filled > 0 { group.pending()[0] == 0xff }
    invariant every done in 0..index {
      any Log.effect_of(_, _, asked) returned effect {
        asked == done and (effect is :nothing or was_written(changes[done]))
      }
    }

    if @effect_of(changes, index) is :nothing { continue }
    if group.offset() + change.span() > @end + size { fail ChipFailed {} }
    status: Status = if group.offset() == @end { :uncommitted } else { :applied }
    change.with_contents((kind, bytes) => add_record(edit group, status, change.key(), kind, bytes))
  }

  if group.offset() != @end + size { fail ChipFailed {} }
  group.finish()
}

fn add_record(edit group: Writer, status: Status, key: u16, kind: Kind, value: [u8])
    fails ChipFailed {
  // It adds a header that describes the value, and then the value.
  claim before Writer.add(_, bytes) {
    if Writer.add called {
      bytes == value
    } else {
      last Header.encode(header) returned word
        and bytes == word.le_bytes()
        and header.status == status
        and header.key == key
        and header.kind == kind
        and header.size == value.size
        and header.checksum == record.checksum(value)
    }
  }

  claim if succeeds { Writer.add.calls.size == 2 and not has_write_failed() }

  // Its writes carry on from where the group had got to, and stop at the end of the record.
  spec first_byte = if old group.filled > 0 { (old group).pending()[0] } else { status.byte }

  claim before Flash.program(sector, offset, bytes) {
    sector == old group.sector
      and offset == old group.start + written_size()
      and written_size() + bytes.size <= old group.filled + 8 + value.size
      and if written_size() == 0 { bytes.first() == first_byte }
  }

  claim if succeeds {
    group.start == old group.start + written_size()
      and written_size() >= 0
      and written_size() + group.filled == old group.filled + 8 + value.size
  }

  claim if succeeds and written_size() == 0 {
    group.filled > 0 and group.pending()[0] == first_byte
  }

  header = Header { status, key, kind, size: value.size, checksum: record.checksum(value) }
  group.add(header.encode().le_bytes())
  group.add(value)
}

// This goes by the records that were written, as startup does. Comparing the values again could
// give another answer, if a bit has flipped.
fn Log.retire_replaced(edit self, changes: [Change], group_end: Size) fails Unusable | ChipFailed {
  claim if succeeds { not has_write_failed() }
  claim before mark(_, _, status) { status is :retired }
  claim never uses mark except [Log.switch_to]

  // It switches to each of the group's records in turn, and to nothing else.
  claim before Log.switch_to(_, added, _) {
    added.sector == old @ring.head and has_switched_up_to(added.offset, old @end)
  }

  claim if succeeds { has_switched_up_to(group_end, @end) }

  var group = Scan { sector: @ring.head, offset: @end, end: group_end }
  while group.next() is some(added) {
    invariant has_switched_up_to(group.offset, @end)

    @switch_to(added, changes)
  }

  // The commit didn't stick, so no reader would see the group.
  if group.offset != group_end { fail ChipFailed {} }
}

// Makes one of a group's records its setting's current one. The group is still beyond `end`, so a
// lookup finds the record from before it.
fn Log.switch_to(edit self, added: Record, changes: [Change]) fails Unusable | ChipFailed {
  claim if succeeds { not has_write_failed() }

  // It retires the record that it finds for the same key, and no other.
  claim before mark(sector, offset, status) {
    status is :retired
      and last Log.find returned some(found)
      and found.sector == sector
      and found.offset == offset
      and found.header.key == added.header.key
      and any change in changes { change.key() == found.header.key }
  }

  claim if succeeds {
    last Log.find(_, added.header.key) returned found
      and if found is some(replaced) { mark(replaced.sector, replaced.offset, :retired) returned _ }
  }

  key = added.header.key
  index = changes.find_last_where(change => change.key() == key) else fail Unusable.damaged
  if @find(key, changes[index + 1..]) is some(replaced) {
    mark(replaced.sector, replaced.offset, :retired)
  }

  if added.header.kind is :removal {
    @hints.note_absent(key)
  } else {
    @hints.note_at(key, added.sector, added.offset)
  }
}

// How many settings a range holds, and the bytes that they take up.
pub data Tally { count: Size = 0, size: Size = 0 }

// This reads every record that `remove_range` will, so damage is met before anything has changed.
pub fn Log.tally(self, first: u16, last: u16) -> Tally fails Unusable | ChipFailed {
  claim if succeeds { (result.count > 0) == has_found_setting_in(first, last) }
  claim if succeeds and result.count == 0 { result.size == 0 }

  var tally = Tally {}
  if first > last { return tally }
  for age in 0..@ring.used {
    for found in @records(age) {
      found.check_group_applied()
      if not (first <= found.header.key <= last) or not found.is_live() { continue }
      tally.count += 1
      tally.size += found.header.span()
    }
  }

  tally
}

// Removes the settings in a range, by a group of one record. Its steps are those of `append`.
pub fn Log.remove_range(edit self, first: u16, last: u16, tally: Tally)
    fails Unusable | ChipFailed {
  proved require record.header_size <= @room()
  claim if succeeds { not has_write_failed() }
  claim @live_size == old @live_size - if succeeds { tally.size } else { 0 }

  // It writes one record for just this range, which no reader sees until the commit.
  claim before add_record(_, status, key, kind, _) {
    status is :uncommitted
      and key == first
      and kind == :range_removal(last)
      and add_record never called
  }

  claim before Flash.program(sector, offset, bytes) {
    Writer.finish returned _
      or (sector == old @ring.head and offset >= old @end and offset + bytes.size <= old @end + 8)
  }

  // The steps come in order, and each only starts once the one before it has finished.
  claim before mark(sector, offset, status) {
    is_group = sector == old @ring.head and offset == old @end
    match status {
      :committed =>
        is_group and add_record returned _ and Writer.finish returned _ and mark never called
      :retired => mark(status: :committed) returned _ and mark(status: :applied) never called
      :applied => is_group and Log.retire_range(_, first, last) returned _
      :uncommitted | :half_retired | :half_retired_2 => false
    }
  }

  // Whatever it retires, it has just read there a key that's in the range.
  claim before mark(sector, offset, status) {
    if status is :retired {
      last Scan.next returned some(found)
        and found.sector == sector
        and found.offset == offset
        and first <= found.header.key <= last
    }
  }

  claim before Log.retire_range(_, from, to) {
    from == first and to == last and mark(status: :committed) returned _
  }

  claim never uses Flash.program except [add_record, Writer.finish, mark]
  claim if succeeds { mark(status: :applied) returned _ }

  // No hint leads to a removed value, and the others are kept.
  claim every key: u16 {
    if succeeds and first <= key <= last {
      @hints.get(key) is not :at(_, _)
    } else {
      @hints.get(key) == (old @hints).get(key)
    }
  }

  var group = Writer.new(@ring.head, @end)
  add_record(edit group, :uncommitted, first, :range_removal(last), [])
  group_end = group.finish()
  mark(@ring.head, @end, :committed)

  // If the commit didn't stick, startup wouldn't finish a removal that's cut short.
  var written = Scan { sector: @ring.head, offset: @end, end: group_end }
  if written.next() is none { fail ChipFailed {} }
  @retire_range(first, last)
  mark(@ring.head, @end, :applied)
  @hints.note_range_absent(first, last)
  @end = group_end
  @live_size -= tally.size
}

// Finishes a cut format, and reclaims sectors until the head has room. Within the limits, one round
// is always enough, unless the chip has changed under us so that more is live than was counted.
pub fn Log.make_room(edit self, size: Size) fails Unusable | ChipFailed {
  claim if succeeds { not has_write_failed() }
  claim @ring.geometry == old @ring.geometry
  claim if succeeds { @room() >= size }
  claim Log.turn.calls.size < @ring.geometry.sector_count
  claim if fails Unusable and Log.turn never failed {
    moved_size()
      > (@ring.geometry.sector_count - 1) * (@ring.geometry.sector_size - ring.header_size - size)
  }

  @ring.finish_format()
  if @room() >= size and @is_blank_ahead(size) { return }
  for turns in 0..@ring.geometry.sector_count - 1 {
    invariant Log.turn.calls.size == turns and Log.turn never failed
    invariant @ring.geometry == old @ring.geometry  // Without this, the proof takes a long search.
    invariant moved_size() >= turns * (@ring.geometry.sector_size - ring.header_size - size + 1)

    _ = @turn()
    if @room() >= size { return }
  }

  fail Unusable.damaged
}

// Startup found the rest of the head blank, but that may have been long ago.
fn Log.is_blank_ahead(self, size: Size) -> Bool fails ChipFailed {
  ahead = Scan { sector: @ring.head, offset: @end, end: @end + size }
  ahead.is_rest_blank()
}

// The bytes that can still be appended to the head.
fn Log.room(self) -> Int { @ring.geometry.sector_size - @end }

// Starts a new head, and moves the oldest sector's live records there if no other would be spare.
// They always fit, since they came from a sector of the same size. Returns their size.
fn Log.turn(edit self) -> Int fails Unusable | ChipFailed {
  claim if succeeds { not has_write_failed() }
  claim @ring.geometry == old @ring.geometry
  claim if succeeds { @end == ring.header_size + result }

  // The sector that's being emptied keeps its records, until a later turn erases it. Values go only
  // to the spare, after its erase, and behind the place for its header.
  claim before Flash.program(sector, offset, bytes) {
    if sector == old @ring.head or sector == (old @ring).due_for_reclaim() {
      offset == 0 and bytes.size == 1
    } else {
      sector == (old @ring).spare()
        and Flash.erase(sector) returned _
        and (offset >= ring.header_size or Writer.finish returned _)
    }
  }

  // The header is written last, when that sector has been read to its end and all that's live in it
  // has been copied.
  claim before Ring.write_header {
    Writer.finish returned _
      and has_copied_live_records()
      and ((old @ring).due_for_reclaim() is none or last Scan.next returned none)
  }

  claim before Scan.next(records) {
    records.sector == (old @ring).due_for_reclaim()
      and (Scan.next called or records.offset == ring.header_size)
      and records.end
        == if records.sector == old @ring.head { old @end } else { old @ring.geometry.sector_size }
  }

  // Nothing else is copied.
  claim before Writer.add_from_flash(_, sector, offset, _) {
    Writer.finish never called
      and last Scan.next returned some(found)
      and found.header.status is :applied
      and found.header.kind is not :removal | :range_removal(_)
      and sector == found.sector
      and offset == found.offset
  }

  @ring.start_turn()
  var moved = Writer.new(@ring.spare(), ring.header_size)
  if @ring.due_for_reclaim() is not none {
    {
      for found in @records(@ring.used - 1) {
        if not found.is_live() { continue }
        key = found.header.key
        if @hints.get(key) is not :unknown { @hints.note_at(key, @ring.spare(), moved.offset()) }
        moved.add_from_flash(found.sector, found.offset, found.header.span())
      }
    } catch Unusable(problem) {
      @ring.vouch()
      fail problem
    }
  }

  end = moved.finish()
  @ring.finish_turn()
  @end = end
  end - ring.header_size
}

// The records of the sector that was the head this many turns ago.
fn Log.records(self, age: Size) -> Scan {
  require age < @ring.used

  end = if age == 0 { @end } else { @ring.geometry.sector_size }
  Scan { sector: @ring.behind_head(age), offset: ring.header_size, end }
}
