// Small typed settings in a few sectors of raw flash, which survive power cuts. The chip is reached
// through the port `Flash`, so make each call inside `with Flash = edit driver { … }`.

pub module

import ./damaged_log { DamagedLog }
import ./flash { ChipFailed, Flash, erased }
import ./footprint { Footprint }
import ./limits { Limits }
import ./log { Log }
import ./problems
import ./record { Kind }
import ./repair
import ./ring
import ./terms
import ./value

pub type Value = value.Value
pub type Change = value.Change
pub type Refusal = problems.Refusal
pub type Unreadable = problems.Unreadable
pub type Unusable = problems.Unusable

pub const max_value_size = record.max_value_size

// It's unique because a copy wouldn't know where the other had written. For the same reason, keep
// only one in use for a chip.
pub unique type Settings {
  log: Log,
  limits: Limits,
  // A save failed partway, so `log` may not match the chip.
  is_stale: Bool = false,
}
  claim @log.live_size <= @limits.capacity
  claim Limits.of(@log.ring.geometry, @limits.max_group_size) == @limits

// Starts up from whatever the chip holds. It never erases, and writes only status bits, to settle
// what a power cut left unfinished.
//
// `max_group_size` is a quarter of a sector by default. A larger one leaves less capacity, and is
// refused as `:full` if the settings that are there would exceed that. One that's less than a
// setting takes up is refused as `:bad_max_group_size`, since that setting couldn't be saved again.
// If it's only damage that doesn't fit, the chip is `:damaged`.
pub fn Settings.open(max_group_size: Size? = none) -> Settings fails Refusal | Unusable | ChipFailed
    uses Flash {
  claim Flash.erase never called

  // Each setting that it has found can be saved again at its own size.
  claim if succeeds { terms.live_records_fit(result.max_group_size()) }

  // A size that the sectors allow is only called too small for a value that passes its checksum.
  claim if fails Refusal.bad_max_group_size {
    last Limits.of(_, max_group_size) returned allowed
      and if allowed is some(limits) { terms.has_found_intact_record_over(limits.max_group_size) }
  }

  geometry = Flash.geometry()
  limits = Limits.of(geometry, max_group_size) else fail Refusal.bad_max_group_size
  log = Log.open(geometry)
  if log.largest_at_startup > limits.max_group_size or log.live_size > limits.capacity {
    // The size is at fault if even the undamaged settings don't fit it, and otherwise the chip is.
    measured = Footprint.of(DamagedLog.of_opened(log.ring), limits.max_group_size)
    if measured.refusal(limits) is some(refusal) { fail refusal }
    fail Unusable.damaged
  }

  Settings { log, limits }
}

// Starts up as `open` does, and if that finds the chip damaged, rewrites it first. One flipped bit
// loses nothing. If a setting might be lost, it fails as `:damaged`, unless `allow_loss` lets it
// keep just those that it can vouch for. If the power fails, call it again. An earlier `Settings`
// may then fail to save, and its reads are out of date.
pub fn Settings.repair(max_group_size: Size? = none, allow_loss: Bool = false) -> Settings
    fails Refusal | Unusable | ChipFailed uses Flash {
  // It does no more than `open`, unless that finds damage, and it ends with a startup that
  // succeeds.
  claim never uses Flash.program except [Settings.open, repair.rewrite]
  claim never uses Flash.erase except [repair.rewrite]
  claim before repair.rewrite(_, _, may_lose) {
    Settings.open(max_group_size) failed Unusable.damaged and may_lose == allow_loss
  }

  claim if succeeds { last Settings.open(max_group_size) returned _ }

  { return Settings.open(max_group_size) } catch Unusable.damaged {}

  geometry = Flash.geometry()
  limits = Limits.of(geometry, max_group_size) else fail Refusal.bad_max_group_size
  repair.rewrite(geometry, limits, allow_loss)
  Settings.open(max_group_size)
}

// Erases the chip's settings, or prepares a chip that has never had any. That may take effect even
// if it fails. An earlier `Settings` then fails to save, and its reads are out of date.
pub fn Settings.format(max_group_size: Size? = none) -> Settings fails Refusal | ChipFailed
    uses Flash {
  geometry = Flash.geometry()
  limits = Limits.of(geometry, max_group_size) else fail Refusal.bad_max_group_size
  Settings { log: Log.format(geometry), limits }
}

// The bytes that the settings may take up. Each takes 8 more than its value, where a flag's value
// is 1 byte and a number's is 8.
pub fn Settings.capacity(self) -> Int {
  spec geometry = @log.ring.geometry

  claim result == (geometry.sector_count - 1) * (geometry.sector_size - 24 - @max_group_size())

  @limits.capacity
}

// The bytes that the settings take up now.
pub fn Settings.used_size(edit self) -> Int fails Unusable | ChipFailed uses Flash {
  claim if succeeds { result <= @capacity() }
  claim if succeeds and old @is_stale { Log.open returned _ }

  @refresh()
  @log.live_size
}

// The bytes that one group's changes may take up, counting a removal as 8.
pub fn Settings.max_group_size(self) -> Size { @limits.max_group_size }

// The sector whose values were being moved when the power failed. They can all still be read, and
// the next save that writes anything moves them again.
pub fn Settings.interrupted_move(edit self) -> Size? fails Unusable | ChipFailed uses Flash {
  claim if succeeds and old @is_stale { Log.open returned _ }

  @refresh()
  if @log.ring.is_turning() { @log.ring.due_for_reclaim() } else { none }
}

// Each of these returns none if the setting isn't set.
pub fn Settings.get_flag(edit self, key: u16) -> Bool? fails Unreadable | Unusable | ChipFailed
    uses Flash {
  var buffer = [erased; 1]
  _ = try @read(key, :flag, edit buffer)
  value.flag_of(buffer)
}

pub fn Settings.get_int(edit self, key: u16) -> Int? fails Unreadable | Unusable | ChipFailed
    uses Flash {
  var buffer = [erased; 8]
  _ = try @read(key, :int, edit buffer)
  value.int_of(buffer)
}

pub fn Settings.get_float(edit self, key: u16) -> F64? fails Unreadable | Unusable | ChipFailed
    uses Flash {
  var buffer = [erased; 8]
  _ = try @read(key, :float, edit buffer)
  value.float_of(buffer)
}

// Reads the text's UTF-8 into the start of `buffer`, and returns its size.
pub fn Settings.get_text(edit self, key: u16, edit buffer: [u8]) -> Size?
    fails Unreadable | Unusable | ChipFailed uses Flash {
  @read(key, :text, edit buffer)
}

// Reads the bytes into the start of `buffer`, and returns how many there are.
pub fn Settings.get_bytes(edit self, key: u16, edit buffer: [u8]) -> Size?
    fails Unreadable | Unusable | ChipFailed uses Flash {
  @read(key, :bytes, edit buffer)
}

pub fn Settings.save(edit self, key: u16, setting: Value) fails Refusal | Unusable | ChipFailed
    uses Flash {
  @save_group([:set(key, setting)])
}

pub fn Settings.remove(edit self, key: u16) fails Refusal | Unusable | ChipFailed uses Flash {
  @save_group([:remove(key)])
}

// Makes all of the changes or none of them. If two have the same key, the later one counts.
// After `ChipFailed`, it may be either, and the next call finds out which as startup would.
pub fn Settings.save_group(edit self, changes: [Change]) fails Refusal | Unusable | ChipFailed
    uses Flash {
  // A refused save writes nothing, unless it first has to clear up after one that failed.
  claim if fails Refusal { Flash.erase never called }
  claim if fails Refusal and not old @is_stale { Flash.program never called }

  // A group is too large exactly when README.md says, whatever the chip holds.
  claim (fails Refusal.value_too_large or fails Refusal.group_too_large)
    == terms.is_too_large(changes, old @limits)

  // It's refused as `:full` exactly when its plan would exceed the capacity, and otherwise that's
  // what it leaves.
  claim fails Refusal.full == (last Log.plan returned planned and planned.live_size > @capacity())
  claim if succeeds {
    last Log.plan returned planned and @log.live_size == planned.live_size
  }

  // However full the chip is, it takes a group that removes settings or makes none larger.
  claim if terms.grows_nothing(changes) { never fails Refusal.full }

  // Nor is one refused that would fit even if it replaced nothing.
  claim if not old @is_stale
      and old @log.live_size + changes.sum(change => terms.stored_size(change)) <= @capacity() {
    never fails Refusal.full
  }

  // It only runs out of room if the reclaims found more that was live than the capacity allows.
  claim if Log.make_room failed Unusable.damaged and Log.turn never failed {
    terms.moved_size() > @capacity()
  }

  // Nothing is written or erased unless a setting has been looked up, and isn't as it should be.
  claim before Flash.program { old @is_stale or terms.has_seen_change(changes) }
  claim before Flash.erase { old @is_stale or terms.has_seen_change(changes) }

  // And a save that succeeds has appended its group, unless it found every change already made.
  claim every image: List<List<u8>> {
    if succeeds and Log.append never called and terms.chip_holds(image) {
      every index in 0..changes.size {
        if terms.counts(changes, index) { terms.was_found_done(changes[index], image) }
      }
    }
  }

  // A write or an erase that fails is reported, and the next call starts up again before it looks
  // at anything.
  claim if succeeds { not terms.has_write_failed() }
  claim if fails and (Log.turn called or Log.append called) { @is_stale }
  claim before Log.plan { not old @is_stale or Log.open returned _ }

  // No save succeeds, even an unchanged one, until the chip has been checked for a format. One that
  // fails that check writes nothing, unless it first has to clear up after one that failed.
  claim if succeeds { Log.check_is_current returned _ }
  claim before Flash.program { old @is_stale or Log.check_is_current returned _ }
  claim before Flash.erase { Log.check_is_current returned _ }

  // All of the changes go into one group, after room has been made for it.
  claim before Log.append(_, group, planned) {
    identical(group, changes)
      and Log.append never called
      and Log.make_room(size: planned.size) returned _
  }

  claim if succeeds { Log.append never failed }
  claim never uses Flash.program except [Log.open, Log.turn, Log.append]

  // These are the only ways to erase, and each claims to spare the sectors that are in use.
  claim never uses Flash.erase except [ring.Ring.start_turn, ring.Ring.finish_format]

  @check_sizes(changes)
  @prepare_to_save()
  plan = @log.plan(changes)
  if plan.size == 0 { return }
  if plan.live_size > @limits.capacity { fail Refusal.full }
  @begin_writing(plan.size)
  @log.append(changes, plan)
  @is_stale = false
}

// Removes every setting whose key is from `first` to `last`, both included, and returns how many
// there were. It counts as saving one group, and is never refused.
pub fn Settings.remove_range(edit self, first: u16, last: u16) -> Size fails Unusable | ChipFailed
    uses Flash {
  // It counts the range that it's given, and removes that one as a single group if any is set.
  claim if succeeds {
    last Log.tally(_, first, last) returned tally
      and result == tally.count
      and if result > 0 { Log.remove_range(_, first, last) returned _ }
  }

  claim before Log.remove_range(_, from, to, _) {
    from == first and to == last and Log.remove_range never called and Log.make_room returned _
  }

  claim if succeeds and not old @is_stale {
    last Log.tally returned tally and @log.live_size == old @log.live_size - tally.size
  }

  // Nothing is written or erased unless a setting in the range has been found.
  claim before Flash.program { old @is_stale or terms.has_found_setting_in(first, last) }
  claim before Flash.erase { terms.has_found_setting_in(first, last) }

  // It runs out of room, reports a failed write and notices a format as `save_group` does.
  claim if Log.make_room failed Unusable.damaged and Log.turn never failed {
    terms.moved_size() > @capacity()
  }

  claim if succeeds { not terms.has_write_failed() }
  claim if fails and (Log.turn called or Log.remove_range called) { @is_stale }
  claim before Log.tally { not old @is_stale or Log.open returned _ }
  claim if succeeds { Log.check_is_current returned _ }
  claim before Flash.program { old @is_stale or Log.check_is_current returned _ }
  claim before Flash.erase { Log.check_is_current returned _ }
  claim never uses Flash.program except [Log.open, Log.turn, Log.remove_range]
  claim never uses Flash.erase except [ring.Ring.start_turn, ring.Ring.finish_format]

  @prepare_to_save()
  tally = @log.tally(first, last)
  if tally.count == 0 { return 0 }
  @begin_writing(record.header_size)
  @log.remove_range(first, last, tally)
  @is_stale = false
  tally.count
}

// Makes sure that `log` describes the chip that's there now.
fn Settings.prepare_to_save(edit self) fails Unusable | ChipFailed {
  if Flash.geometry() != @log.ring.geometry { fail Unusable.wrong_geometry }
  @refresh()
  @log.check_is_current()
}

// Gets the chip ready for a group of this size. `log` is stale from here until that's been applied.
inline fn Settings.begin_writing(edit self, size: Size) fails Unusable | ChipFailed {
  @is_stale = true
  @log.finish_format()
  @log.make_room(size)
}

fn Settings.refresh(edit self) fails Unusable | ChipFailed {
  // However many calls fail, the state isn't trusted again until one has started up.
  claim @is_stale == fails

  if not @is_stale { return }
  reopened = Log.open(@log.ring.geometry)

  // No save that was let through can have led to either of these.
  if reopened.live_size > @limits.capacity { fail Unusable.damaged }
  if reopened.largest_at_startup > @limits.max_group_size { fail Unusable.damaged }
  @log = reopened
  @is_stale = false
}

// Changes that would write nothing count too, so that a group that fits once always does.
fn Settings.check_sizes(self, changes: [Change]) fails Refusal {
  claim fails == terms.is_too_large(changes, @limits)
  claim if fails { fails :value_too_large or fails :group_too_large }

  var room = @limits.max_group_size
  for change in changes {
    if change.span() > record.header_size + max_value_size { fail :value_too_large }
    if change.span() > room { fail :group_too_large }
    room -= change.span()
  }
}

fn Settings.read(edit self, key: u16, kind: Kind, edit buffer: [u8]) -> Size?
    fails Unreadable | Unusable | ChipFailed {
  // The answer is what the chip holds in the record that was found, and passes its checksum.
  claim if succeeds {
    last Log.find(_, key) returned found and (found is none) == (result is none)
  }

  claim every image: List<List<u8>> {
    if succeeds and result is some(size) and terms.chip_holds(image) {
      size <= buffer.size
        and last Log.find(_, key) returned some(found)
        and terms.stores(found, image, kind, buffer[..size])
    }
  }

  claim Flash.erase never called
  claim if not old @is_stale { Flash.program never called }
  claim before Log.find { not old @is_stale or Log.open returned _ }

  @refresh()
  found = try @log.find(key)
  size = found.header.size
  if found.header.kind != kind { fail Unreadable.wrong_type }
  if size > buffer.size { fail Unreadable.needs_buffer_of(size) }
  Flash.read(found.sector, found.value_offset(), edit buffer[..size])
  if record.checksum(buffer[..size]) != found.header.checksum { fail Unreadable.damaged_value }
  if not value.is_valid(kind, buffer[..size]) { fail Unreadable.damaged_value }
  size
}
