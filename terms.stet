// The terms that the claims about startup, reads, saves, ranges and reclaims are written in.
// Nothing here runs. Where one restates what the code works out, that's on purpose, so that a slip
// in the code doesn't change both.

import ./flash { Flash }
import ./limits { Limits }
import ./log { Log, Retiring }
import ./record { Kind }
import ./scan { Record, Scan }
import ./value { Change }
import ./writer { Writer }

// The bytes that README.md says a change takes up.
pub spec fn size_of(change: Change) -> Int {
  :set(_, wanted) = change else return 8
  match wanted {
    :flag(_) => 9
    :int(_) | :float(_) => 16
    :text(text) => 8 + text.size
    :bytes(bytes) => 8 + bytes.size
  }
}

pub spec fn is_too_large(changes: [Change], limits: Limits) -> Bool {
  changes.sum(change => size_of(change)) > limits.max_group_size
    or any change in changes { size_of(change) > 8 + 4095 }
}

// The bytes that a change's setting takes up afterward.
pub spec fn stored_size(change: Change) -> Int {
  if change is :remove(_) { 0 } else { size_of(change) }
}

// Each lookup so far has found a record at least as large as any that the changes put in its place.
pub spec fn grows_nothing(changes: [Change]) -> Bool {
  every Log.find(_, key) returned found {
    every change in changes {
      if change.key() == key { stored_size(change) <= (found?.header.span() else 0) }
    }
  }
}

// The bytes of live records that the turns so far have moved.
pub spec fn moved_size() -> Int { Log.turn.calls.sum(call => call.result else 0) }

// Every read so far has returned what's in `image`, which lists each sector's bytes.
pub spec fn chip_holds(image: [List<u8>]) -> Bool {
  every Flash.read(sector, offset, bytes) returned _ {
    sector < image.size and appears_at(image[sector], bytes, offset)
  }
}

// The record's header lies inside `image`.
pub spec fn is_within(found: Record, image: [List<u8>]) -> Bool {
  found.sector < image.size and found.offset + 8 <= image[found.sector].size
}

// The record's header describes this value, and the value follows it in `image`.
pub spec fn stores(found: Record, image: [List<u8>], kind: Kind, value: [u8]) -> Bool {
  found.header.kind == kind
    and found.header.size == value.size
    and found.header.checksum == record.checksum(value)
    and found.sector < image.size
    and appears_at(image[found.sector], value, found.offset + 8)
}

// A setting whose live record is `found` is already as the change would leave it.
pub spec fn is_already(change: Change, found: Record?, image: [List<u8>]) -> Bool {
  :set(_, wanted) = change else return found is none
  current = found else return false
  match wanted {
    :flag(flag) => stores(current, image, :flag, [if flag { 1 } else { 0 }])
    :int(int) => stores(current, image, :int, u64.wrap(int).le_bytes())
    :float(float) => stores(current, image, :float, float.bits().le_bytes())
    :text(text) => stores(current, image, :text, text.bytes)
    :bytes(bytes) => stores(current, image, :bytes, bytes)
  }
}

// No later change in the group has the same key.
pub spec fn counts(changes: [Change], index: Int) -> Bool {
  0 <= index < changes.size
    and every later in index + 1..changes.size { changes[later].key() != changes[index].key() }
}

// Each lookup so far has found its setting as the group would leave it.
pub spec fn changes_nothing(changes: [Change], image: [List<u8>]) -> Bool {
  every Log.find(_, key) returned found {
    every index in 0..changes.size {
      if counts(changes, index) and changes[index].key() == key {
        is_already(changes[index], found, image)
      }
    }
  }
}

// The change's setting has been looked up, and found as the change would leave it.
pub spec fn was_found_done(change: Change, image: [List<u8>]) -> Bool {
  any Log.find(_, key) returned found { key == change.key() and is_already(change, found, image) }
}

// The lookups so far show that the group changes something, whatever else the chip holds.
pub spec fn has_seen_change(changes: [Change]) -> Bool {
  every image: List<List<u8>> {
    if chip_holds(image) { not changes_nothing(changes, image) }
  }
}

// The bytes that have been sent to the chip so far.
pub spec fn written_size() -> Int { Flash.program.calls.sum(call => call.args.bytes.size) }

// These are the kind and the bytes of the change's record.
spec fn is_contents(change: Change, kind: Kind, value: [u8]) -> Bool {
  match change {
    :remove(_) => kind is :removal and value.size == 0
    :set(_, :flag(flag)) => kind is :flag and value == [if flag { 1 } else { 0 }]
    :set(_, :int(int)) => kind is :int and value == u64.wrap(int).le_bytes()
    :set(_, :float(float)) => kind is :float and value == float.bits().le_bytes()
    :set(_, :text(text)) => kind is :text and value == text.bytes
    :set(_, :bytes(bytes)) => kind is :bytes and value == bytes
  }
}

// A record has been written for the change.
pub spec fn was_written(change: Change) -> Bool {
  any log.add_record(_, _, key, kind, value) returned _ {
    key == change.key() and is_contents(change, kind, value)
  }
}

// The last record that a save switched to ends at `offset`. If there's none yet, that's `start`.
pub spec fn has_switched_up_to(offset: Int, start: Int) -> Bool {
  if Log.switch_to called {
    last Log.switch_to(_, added, _) returned _ and offset == added.offset + 8 + added.header.size
  } else {
    offset == start
  }
}

pub spec fn has_write_failed() -> Bool { Flash.program failed _ or Flash.erase failed _ }

// The first record of a group that hasn't been applied has been read. The records behind it look
// live, though it may be only a flipped bit that committed them.
pub spec fn has_met_unapplied_group() -> Bool {
  any Scan.next returned some(found) { found.header.status is :committed }
}

// Startup has been over the chip to retire this key's older records.
pub spec fn was_retired(key: u16) -> Bool {
  any Log.retire_all(_, retiring) returned _ { retiring is :keys(wanted) and wanted.has(key) }
}

// Each live record that's been read so far has been copied whole.
pub spec fn has_copied_live_records() -> Bool {
  every Scan.next returned next {
    if next is some(found)
        and found.header.status is :applied
        and found.header.kind is not :removal | :range_removal(_) {
      any Writer.add_from_flash(_, sector, offset, size) returned _ {
        sector == found.sector and offset == found.offset and size == 8 + found.header.size
      }
    }
  }
}

// No record that's been found to be live takes up more than this.
pub spec fn live_records_fit(size: Int) -> Bool {
  every Record.is_live(found) returned is_live {
    if is_live { 8 + found.header.size <= size }
  }
}

// A record that takes up more than this has been found to pass its checksum.
pub spec fn has_found_intact_record_over(size: Int) -> Bool {
  any Record.is_intact(found) returned is_intact { is_intact and 8 + found.header.size > size }
}

// The record holds a value, live or not, whose key is from `first` to `last`.
spec fn is_value_in(found: Record, first: u16, last: u16) -> Bool {
  found.header.kind is :flag | :int | :float | :text | :bytes and first <= found.header.key <= last
}

// A pass over the chip has been asked to retire this record.
pub spec fn is_due_to_retire(found: Record, retiring: Retiring) -> Bool {
  match retiring {
    :keys(wanted) => wanted.has(found.header.key)
    :range(first, last) => is_value_in(found, first, last)
  }
}

// A live value in the range has been read.
pub spec fn has_found_setting_in(first: u16, last: u16) -> Bool {
  any Scan.next returned some(found) {
    found.header.status is :applied and is_value_in(found, first, last)
  }
}
