// Saves a group of changes: plans it, writes it, commits it and retires what it replaces.

part of log

// What one of a group's changes would do.
type Effect = nothing | adds | replaces(Record)

fn Log.effect_of(edit self, changes: [Change], index: Size) -> Effect fails Unusable | ChipFailed {
  require index < changes.size
  claim every image: List<List<u8>> {
    if succeeds and chip_holds(image) and changes_nothing(changes, image) { result is :nothing }
  }

  claim every image: List<List<u8>> {
    if succeeds and chip_holds(image) and result is :nothing and counts(changes, index) {
      was_found_done(changes[index], image)
    }
  }

  change = changes[index]
  later = changes[index + 1..]
  if later.any(other => other.key() == change.key()) { return :nothing }
  current = @find(change.key(), later) else {
    return if change is :remove(_) { :nothing } else { :adds }
  }

  is_same = change.with_contents((kind, bytes) => current.holds(kind, bytes))
  if is_same { :nothing } else { :replaces(current) }
}

// What `append` would write, and what `live_size` would be afterward.
pub data Plan { size: Size, live_size: Int }

pub fn Log.plan(edit self, changes: [Change]) -> Plan fails Unusable | ChipFailed {
  claim if succeeds { result.size <= changes.sum(change => change.span()) }
  claim if succeeds {
    result.live_size <= @live_size + changes.sum(change => stored_size(change))
  }

  claim if succeeds and grows_nothing(changes) { result.live_size <= @live_size }
  claim if succeeds and result.size == 0 { result.live_size == @live_size }
  claim every image: List<List<u8>> {
    if succeeds and chip_holds(image) and changes_nothing(changes, image) { result.size == 0 }
  }

  claim every image: List<List<u8>> {
    if succeeds and chip_holds(image) and result.size == 0 {
      every index in 0..changes.size {
        if counts(changes, index) { was_found_done(changes[index], image) }
      }
    }
  }

  var plan = Plan { size: 0, live_size: @live_size }
  for index, change in changes {
    effect = @effect_of(changes, index)
    if effect is :nothing { continue }
    plan.size += change.span()
    if effect is :replaces(replaced) { plan.live_size -= replaced.header.span() }
    if change is :set(_, _) { plan.live_size += change.span() }
  }

  plan
}

// Writes the changes that make a difference, as one group.
pub fn Log.append(edit self, changes: [Change], plan: Plan) fails Unusable | ChipFailed {
  proved require 0 < plan.size <= @room()
  claim if succeeds { not has_write_failed() }
  claim @live_size == if succeeds { plan.live_size } else { old @live_size }

  // Whatever the reads return, the records stay inside the place that was planned for them, and
  // they're only committed if they fill it.
  claim before Flash.program(sector, offset, bytes) {
    Log.write_group returned _
      or (sector == old @ring.head
        and offset >= old @end
        and offset + bytes.size <= old @end + plan.size)
  }

  claim before mark {
    last Log.write_group returned end and end == old @end + plan.size
  }

  // The steps come in order, and each only starts once the one before it has finished.
  claim before mark(sector, offset, status) {
    is_group = sector == old @ring.head and offset == old @end
    match status {
      :committed => is_group and Log.write_group returned _ and mark never called
      :retired => mark(status: :committed) returned _ and mark(status: :applied) never called
      :applied =>
        is_group and mark(status: :committed) returned _ and Log.retire_replaced returned _
      :uncommitted | :half_retired | :half_retired_2 => false
    }
  }

  claim before Log.write_group { mark never called and Log.write_group never called }
  claim never uses Flash.program except [Log.write_group, mark]
  claim if succeeds { mark(status: :applied) returned _ }

  group_end = @write_group(changes, plan.size)
  mark(@ring.head, @end, :committed)
  @retire_replaced(changes, group_end)
  mark(@ring.head, @end, :applied)
  @end = group_end
  @live_size = plan.live_size
}

// Writes the group's records, where no reader sees them yet, and returns the offset after them.
//
// There's no memory to keep the plan's decisions in, so they're made again. If a bit has flipped
// since, they may not add up to `size`, and then the save fails before it's committed.
fn Log.write_group(edit self, changes: [Change], size: Size) -> Size fails Unusable | ChipFailed {
  claim if succeeds { not has_write_failed() }

  // Each write follows the one before, from the end of the head on, and the first leaves the
  // group's status blank.
  claim before Flash.program(sector, offset, bytes) {
    sector == old @ring.head
      and offset == old @end + written_size()
      and written_size() + bytes.size <= size
      and if offset == old @end { bytes.first() == 0xff }
  }

  // Nothing is left in the buffer, and no change that makes a difference is left out.
  claim if succeeds { result == @end + size and written_size() == size }
  claim if succeeds {
    every index in 0..changes.size {
      any Log.effect_of(_, _, asked) returned effect {
        asked == index and (effect is :nothing or was_written(changes[index]))
      }
    }
  }

  var group = Writer.new(@ring.head, @end)
  for index, change in changes {
    invariant group.sector == @ring.head and group.start == @end + written_size()
    invariant written_size() >= 0 and written_size() + group.filled <= size
    invariant if written_size() == 0 and group.filled > 0 { group.pending()[0] == 0xff }
    invariant every done in 0..index {
      any Log.effect_of(_, _, asked) returned effect {
        asked == done and (effect is :nothing or was_written(changes[done]))
      }
    }

    if @effect_of(changes, index) is :nothing { continue }
    if group.offset() + change.span() > @end + size { fail ChipFailed {} }
    status: Status = if group.offset() == @end { :uncommitted } else { :applied }
    change.with_contents((kind, bytes) => add_record(edit group, status, change.key(), kind, bytes))
  }

  if group.offset() != @end + size { fail ChipFailed {} }
  group.finish()
}

fn add_record(edit group: Writer, status: Status, key: u16, kind: Kind, value: [u8])
    fails ChipFailed {
  // It adds a header that describes the value, and then the value.
  claim before Writer.add(_, bytes) {
    if Writer.add called {
      bytes == value
    } else {
      last Header.encode(header) returned word
        and bytes == word.le_bytes()
        and header.status == status
        and header.key == key
        and header.kind == kind
        and header.size == value.size
        and header.checksum == record.checksum(value)
    }
  }

  claim if succeeds { Writer.add.calls.size == 2 and not has_write_failed() }

  // Its writes carry on from where the group had got to, and stop at the end of the record.
  spec first_byte = if old group.filled > 0 { (old group).pending()[0] } else { status.byte }

  claim before Flash.program(sector, offset, bytes) {
    sector == old group.sector
      and offset == old group.start + written_size()
      and written_size() + bytes.size <= old group.filled + 8 + value.size
      and if written_size() == 0 { bytes.first() == first_byte }
  }

  claim if succeeds {
    group.start == old group.start + written_size()
      and written_size() >= 0
      and written_size() + group.filled == old group.filled + 8 + value.size
  }

  claim if succeeds and written_size() == 0 {
    group.filled > 0 and group.pending()[0] == first_byte
  }

  header = Header { status, key, kind, size: value.size, checksum: record.checksum(value) }
  group.add(header.encode().le_bytes())
  group.add(value)
}

// This goes by the records that were written, as startup does. Comparing the values again could
// give another answer, if a bit has flipped.
fn Log.retire_replaced(edit self, changes: [Change], group_end: Size) fails Unusable | ChipFailed {
  claim if succeeds { not has_write_failed() }
  claim before mark(_, _, status) { status is :retired }
  claim never uses mark except [Log.switch_to]

  // It switches to each of the group's records in turn, and to nothing else.
  claim before Log.switch_to(_, added, _) {
    added.sector == old @ring.head and has_switched_up_to(added.offset, old @end)
  }

  claim if succeeds { has_switched_up_to(group_end, @end) }

  var group = Scan { sector: @ring.head, offset: @end, end: group_end }
  while group.next() is some(added) {
    invariant has_switched_up_to(group.offset, @end)

    @switch_to(added, changes)
  }

  // The commit didn't stick, so no reader would see the group.
  if group.offset != group_end { fail ChipFailed {} }
}

// Makes one of a group's records its setting's current one. The group is still beyond `end`, so a
// lookup finds the record from before it.
fn Log.switch_to(edit self, added: Record, changes: [Change]) fails Unusable | ChipFailed {
  claim if succeeds { not has_write_failed() }

  // It retires the record that it finds for the same key, and no other.
  claim before mark(sector, offset, status) {
    status is :retired
      and last Log.find returned some(found)
      and found.sector == sector
      and found.offset == offset
      and found.header.key == added.header.key
      and any change in changes { change.key() == found.header.key }
  }

  claim if succeeds {
    last Log.find(_, added.header.key) returned found
      and if found is some(replaced) { mark(replaced.sector, replaced.offset, :retired) returned _ }
  }

  key = added.header.key
  index = changes.find_last_where(change => change.key() == key) else fail Unusable.damaged
  if @find(key, changes[index + 1..]) is some(replaced) {
    mark(replaced.sector, replaced.offset, :retired)
  }

  if added.header.kind is :removal {
    @hints.note_absent(key)
  } else {
    @hints.note_at(key, added.sector, added.offset)
  }
}

// The records that one pass over the chip retires.
pub type Retiring =
  | keys(Wanted)     // Every record with one of these keys.
  | range(u16, u16)  // Every value from the first key to the last.

fn Retiring.includes(self, header: Header) -> Bool {
  match self {
    :keys(wanted) => wanted.has(header.key)
    :range(first, last) => not header.kind.is_removal() and first <= header.key <= last
  }
}

// Retires records for the group at `end`, with no help from the hints. Unlike `search`, this may
// meet one that was being retired when the power failed.
fn Log.retire_all(self, retiring: Retiring) fails Unusable | ChipFailed {
  // It touches no record but those that it reads and is asked to retire, and never the group's own.
  claim before mark(sector, offset, status) {
    status is :retired
      and (sector != @ring.head or offset < @end)
      and last Scan.next returned some(found)
      and found.sector == sector
      and found.offset == offset
      and is_due_to_retire(found, retiring)
  }

  // None of those is left live.
  claim if succeeds {
    after Scan.next returned next {
      if next is some(found) and is_due_to_retire(found, retiring) {
        found.header.status is :retired or mark(found.sector, found.offset, :retired) returned _
      }
    }
  }

  claim if succeeds { not has_write_failed() }
  claim before mark { not has_met_unapplied_group() }

  for age in 0..@ring.used {
    for found in @records(age) {
      found.check_group_applied()
      if found.header.status is not :retired and retiring.includes(found.header) {
        mark(found.sector, found.offset, :retired)
      }
    }
  }
}
