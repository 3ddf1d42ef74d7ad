// Removes a range of keys.

part of log

// How many settings a range holds, and the bytes that they take up.
pub data Tally { count: Size = 0, size: Size = 0 }

// This reads every record that `remove_range` will, so damage is met before anything has changed.
pub fn Log.tally(self, first: u16, last: u16) -> Tally fails Unusable | ChipFailed {
  claim if succeeds { (result.count > 0) == has_found_setting_in(first, last) }
  claim if succeeds and result.count == 0 { result.size == 0 }

  var tally = Tally {}
  if first > last { return tally }
  for age in 0..@ring.used {
    for found in @records(age) {
      found.check_group_applied()
      if not (first <= found.header.key <= last) or not found.is_live() { continue }
      tally.count += 1
      tally.size += found.header.span()
    }
  }

  tally
}

// Removes the settings in a range, by a group of one record.
pub fn Log.remove_range(edit self, first: u16, last: u16, tally: Tally)
    fails Unusable | ChipFailed {
  proved require record.header_size <= @room()
  claim if succeeds { not has_write_failed() }
  claim @live_size == old @live_size - if succeeds { tally.size } else { 0 }

  // It writes one record for just this range, which no reader sees until the commit.
  claim before add_record(_, status, key, kind, _) {
    status is :uncommitted
      and key == first
      and kind == :range_removal(last)
      and add_record never called
  }

  claim before Flash.program(sector, offset, bytes) {
    Writer.finish returned _
      or (sector == old @ring.head and offset >= old @end and offset + bytes.size <= old @end + 8)
  }

  // That record is whole before it's committed, and its range is retired before it's applied.
  claim before Log.commit(log, _, _, _) {
    add_record returned _
      and Writer.finish returned _
      and log.ring.head == old @ring.head
      and log.end == old @end
      and mark never called
  }

  claim before mark(_, _, status) {
    if status is :applied { Log.retire_all(_, :range(first, last)) returned _ }
  }

  // Whatever it retires, it has just read there a key that's in the range.
  claim before mark(sector, offset, status) {
    if status is :retired {
      last Scan.next returned some(found)
        and found.sector == sector
        and found.offset == offset
        and first <= found.header.key <= last
    }
  }

  claim before Log.retire_all(_, retiring) {
    retiring == :range(first, last) and mark(status: :committed) returned _
  }

  claim never uses Flash.program except [add_record, Writer.finish, mark]
  claim never uses mark except [Log.commit]
  claim if succeeds { mark(status: :applied) returned _ }

  // No hint leads to a removed value, and the others are kept.
  claim every key: u16 {
    if succeeds and first <= key <= last {
      @hints.get(key) is not :at(_, _)
    } else {
      @hints.get(key) == (old @hints).get(key)
    }
  }

  var group = Writer.new(@ring.head, @end)
  add_record(edit group, :uncommitted, first, :range_removal(last), [])
  group_end = group.finish()
  @commit(:range(first, last), group_end, @live_size - tally.size)
  @hints.note_range_absent(first, last)
}
