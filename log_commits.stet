// Makes a group count once its records have been written, and retires what it replaces.
//
// The steps that changes and ranges share are `inline`, so that neither pays for the other's cases
// in time or in stack.

part of log

// What the records at `end` were written for.
type Group = changes([Change]) | range(u16, u16)

// Commits the records from `end` to `group_end`, and applies them. `live_size` is what that leaves.
inline fn Log.commit(edit self, group: Group, group_end: Size, live_size: Int)
    fails Unusable | ChipFailed {
  claim if succeeds { not has_write_failed() }
  claim @live_size == if succeeds { live_size } else { old @live_size }

  // The steps come in order, and each only starts once the one before it has finished.
  claim before mark(sector, offset, status) {
    is_group = sector == old @ring.head and offset == old @end
    match status {
      :committed => is_group and mark never called
      :retired => mark(status: :committed) returned _ and mark(status: :applied) never called
      :applied =>
        is_group and mark(status: :committed) returned _ and Log.retire_replaced returned _
      :uncommitted | :half_retired | :half_retired_2 => false
    }
  }

  claim if succeeds { mark(status: :applied) returned _ }

  mark(@ring.head, @end, :committed)
  @retire_replaced(group, group_end)
  mark(@ring.head, @end, :applied)
  @end = group_end
  @live_size = live_size
}

// This goes by the records that were written, as startup does. Comparing the values again could
// give another answer, if a bit has flipped.
inline fn Log.retire_replaced(edit self, group: Group, group_end: Size)
    fails Unusable | ChipFailed {
  claim if succeeds { not has_write_failed() }
  claim before mark(_, _, status) { status is :retired }
  claim never uses mark except [Log.switch_to, Log.retire_all]

  // For changes, it switches to each of the group's records in turn, and to nothing else.
  claim before Log.switch_to(_, added, _) {
    group is :changes(_)
      and added.sector == old @ring.head
      and has_switched_up_to(added.offset, old @end)
  }

  claim if succeeds and group is :changes(_) { has_switched_up_to(group_end, @end) }

  // For a range, it retires just that.
  claim before Log.retire_all(_, retiring) {
    group is :range(first, last) and retiring == :range(first, last)
  }

  claim if succeeds and group is :range(first, last) and group_end != old @end {
    Log.retire_all(_, :range(first, last)) returned _
  }

  var written = Scan { sector: @ring.head, offset: @end, end: group_end }
  while written.next() is some(added) {
    invariant if group is :changes(_) { has_switched_up_to(written.offset, @end) }
    invariant if group is :range(first, last) and written.offset != @end {
      Log.retire_all(_, :range(first, last)) returned _
    }

    match group {
      :changes(changes) => @switch_to(added, changes)
      :range(first, last) => @retire_all(:range(first, last))
    }
  }

  // The commit didn't stick, so no reader would see the group, and startup wouldn't finish it.
  if written.offset != group_end { fail ChipFailed {} }
}

// Makes one of a group's records its setting's current one. The group is still beyond `end`, so a
// lookup finds the record from before it.
fn Log.switch_to(edit self, added: Record, changes: [Change]) fails Unusable | ChipFailed {
  claim if succeeds { not has_write_failed() }

  // It retires the record that it finds for the same key, and no other.
  claim before mark(sector, offset, status) {
    status is :retired
      and last Log.find returned some(found)
      and found.sector == sector
      and found.offset == offset
      and found.header.key == added.header.key
      and any change in changes { change.key() == found.header.key }
  }

  claim if succeeds {
    last Log.find(_, added.header.key) returned found
      and if found is some(replaced) { mark(replaced.sector, replaced.offset, :retired) returned _ }
  }

  key = added.header.key
  index = changes.find_last_where(change => change.key() == key) else fail Unusable.damaged
  if @find(key, changes[index + 1..]) is some(replaced) {
    mark(replaced.sector, replaced.offset, :retired)
  }

  if added.header.kind is :removal {
    @hints.note_absent(key)
  } else {
    @hints.note_at(key, added.sector, added.offset)
  }
}

// The records that one pass over the chip retires.
pub type Retiring =
  | keys(read Wanted)  // Every record with one of these keys.
  | range(u16, u16)    // Every value from the first key to the last.

fn Retiring.includes(self, header: Header) -> Bool {
  match self {
    :keys(wanted) => wanted.has(header.key)
    :range(first, last) => not header.kind.is_removal() and first <= header.key <= last
  }
}

// Retires records for the group at `end`, with no help from the hints. Unlike `search`, this may
// meet one that was being retired when the power failed.
inline fn Log.retire_all(self, retiring: Retiring) fails Unusable | ChipFailed {
  // It touches no record but those that it reads and is asked to retire, and never the group's own.
  claim before mark(sector, offset, status) {
    status is :retired
      and (sector != @ring.head or offset < @end)
      and last Scan.next returned some(found)
      and found.sector == sector
      and found.offset == offset
      and is_due_to_retire(found, retiring)
  }

  // None of those is left live.
  claim if succeeds {
    after Scan.next returned next {
      if next is some(found) and is_due_to_retire(found, retiring) {
        found.header.status is :retired or mark(found.sector, found.offset, :retired) returned _
      }
    }
  }

  claim if succeeds { not has_write_failed() }
  claim before mark { not has_met_unapplied_group() }

  for age in 0..@ring.used {
    for found in @records(age) {
      found.check_group_applied()
      if found.header.status is not :retired and retiring.includes(found.header) {
        mark(found.sector, found.offset, :retired)
      }
    }
  }
}
