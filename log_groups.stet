// Works out which of a group's changes make a difference, and writes their records.

part of log

// What one of a group's changes would do.
type Effect = nothing | adds | replaces(Record)

fn Log.effect_of(edit self, changes: [Change], index: Size) -> Effect fails Unusable | ChipFailed {
  require index < changes.size
  claim every image: List<List<u8>> {
    if succeeds and chip_holds(image) and changes_nothing(changes, image) { result is :nothing }
  }

  claim every image: List<List<u8>> {
    if succeeds and chip_holds(image) and result is :nothing and counts(changes, index) {
      was_found_done(changes[index], image)
    }
  }

  change = changes[index]
  later = changes[index + 1..]
  if later.any(other => other.key() == change.key()) { return :nothing }
  current = @find(change.key(), later) else {
    return if change is :remove(_) { :nothing } else { :adds }
  }

  is_same = change.with_contents((kind, bytes) => current.holds(kind, bytes))
  if is_same { :nothing } else { :replaces(current) }
}

// What `append` would write, and what `live_size` would be afterward.
pub data Plan { size: Size, live_size: Int }

pub fn Log.plan(edit self, changes: [Change]) -> Plan fails Unusable | ChipFailed {
  claim if succeeds { result.size <= changes.sum(change => change.span()) }
  claim if succeeds {
    result.live_size <= @live_size + changes.sum(change => stored_size(change))
  }

  claim if succeeds and grows_nothing(changes) { result.live_size <= @live_size }
  claim if succeeds and result.size == 0 { result.live_size == @live_size }
  claim every image: List<List<u8>> {
    if succeeds and chip_holds(image) and changes_nothing(changes, image) { result.size == 0 }
  }

  claim every image: List<List<u8>> {
    if succeeds and chip_holds(image) and result.size == 0 {
      every index in 0..changes.size {
        if counts(changes, index) { was_found_done(changes[index], image) }
      }
    }
  }

  var plan = Plan { size: 0, live_size: @live_size }
  for index, change in changes {
    effect = @effect_of(changes, index)
    if effect is :nothing { continue }
    plan.size += change.span()
    if effect is :replaces(replaced) { plan.live_size -= replaced.header.span() }
    if change is :set(_, _) { plan.live_size += change.span() }
  }

  plan
}

// Writes the changes that make a difference, as one group.
pub fn Log.append(edit self, changes: [Change], plan: Plan) fails Unusable | ChipFailed {
  proved require 0 < plan.size <= @room()
  claim if succeeds { not has_write_failed() }
  claim @live_size == if succeeds { plan.live_size } else { old @live_size }

  // Whatever the reads return, the records stay inside the place that was planned for them, and
  // they're only committed if they fill it.
  claim before Flash.program(sector, offset, bytes) {
    Log.write_group returned _
      or (sector == old @ring.head
        and offset >= old @end
        and offset + bytes.size <= old @end + plan.size)
  }

  claim before mark {
    last Log.write_group returned end and end == old @end + plan.size
  }

  // The records are written once, and nothing else is but the marks of their commit.
  claim before Log.write_group { mark never called and Log.write_group never called }
  claim before Log.commit(log, group, _, _) {
    identical(group, :changes(changes))
      and log.ring.head == old @ring.head
      and log.end == old @end
      and mark never called
  }

  claim never uses Flash.program except [Log.write_group, mark]
  claim never uses mark except [Log.commit]
  claim if succeeds { mark(status: :applied) returned _ }

  group_end = @write_group(changes, plan.size)
  @commit(:changes(changes), group_end, plan.live_size)
}

// Writes the group's records, where no reader sees them yet, and returns the offset after them.
//
// There's no memory to keep the plan's decisions in, so they're made again. If a bit has flipped
// since, they may not add up to `size`, and then the save fails before it's committed.
fn Log.write_group(edit self, changes: [Change], size: Size) -> Size fails Unusable | ChipFailed {
  claim if succeeds { not has_write_failed() }

  // Each write follows the one before, from the end of the head on, and the first leaves the
  // group's status blank.
  claim before Flash.program(sector, offset, bytes) {
    sector == old @ring.head
      and offset == old @end + written_size()
      and written_size() + bytes.size <= size
      and if offset == old @end { bytes.first() == 0xff }
  }

  // Nothing is left in the buffer, and no change that makes a difference is left out.
  claim if succeeds { result == @end + size and written_size() == size }
  claim if succeeds {
    every index in 0..changes.size {
      any Log.effect_of(_, _, asked) returned effect {
        asked == index and (effect is :nothing or was_written(changes[index]))
      }
    }
  }

  var group = Writer.new(@ring.head, @end)
  for index, change in changes {
    invariant group.sector == @ring.head and group.start == @end + written_size()
    invariant written_size() >= 0 and written_size() + group.filled <= size
    invariant if written_size() == 0 and group.filled > 0 { group.pending()[0] == 0xff }
    invariant every done in 0..index {
      any Log.effect_of(_, _, asked) returned effect {
        asked == done and (effect is :nothing or was_written(changes[done]))
      }
    }

    if @effect_of(changes, index) is :nothing { continue }
    if group.offset() + change.span() > @end + size { fail ChipFailed {} }
    status: Status = if group.offset() == @end { :uncommitted } else { :applied }
    change.with_contents((kind, bytes) => add_record(edit group, status, change.key(), kind, bytes))
  }

  if group.offset() != @end + size { fail ChipFailed {} }
  group.finish()
}

fn add_record(edit group: Writer, status: Status, key: u16, kind: Kind, value: [u8])
    fails ChipFailed {
  // It adds a header that describes the value, and then the value.
  claim before Writer.add(_, bytes) {
    if Writer.add called {
      bytes == value
    } else {
      last Header.encode(header) returned word
        and bytes == word.le_bytes()
        and header.status == status
        and header.key == key
        and header.kind == kind
        and header.size == value.size
        and header.checksum == record.checksum(value)
    }
  }

  claim if succeeds { Writer.add.calls.size == 2 and not has_write_failed() }

  // Its writes carry on from where the group had got to, and stop at the end of the record.
  spec first_byte = if old group.filled > 0 { (old group).pending()[0] } else { status.byte }

  claim before Flash.program(sector, offset, bytes) {
    sector == old group.sector
      and offset == old group.start + written_size()
      and written_size() + bytes.size <= old group.filled + 8 + value.size
      and if written_size() == 0 { bytes.first() == first_byte }
  }

  claim if succeeds {
    group.start == old group.start + written_size()
      and written_size() >= 0
      and written_size() + group.filled == old group.filled + 8 + value.size
  }

  claim if succeeds and written_size() == 0 {
    group.filled > 0 and group.pending()[0] == first_byte
  }

  header = Header { status, key, kind, size: value.size, checksum: record.checksum(value) }
  group.add(header.encode().le_bytes())
  group.add(value)
}
