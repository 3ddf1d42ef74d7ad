// The records in the ring's sectors. Each setting has at most one that's live.

part log_startup, log_lookups, log_groups, log_ranges, log_commits, log_reclaims

import ./flash { ChipFailed, Flash, Geometry }
import ./hints { Hints, Wanted }
import ./problems { Unusable }
import ./record { Header, Kind, Status }
import ./ring { Ring }
import ./scan { Record, Scan, mark, settle }
import ./terms {
  changes_nothing, chip_holds, counts, grows_nothing, has_copied_live_records, has_found_setting_in,
  has_met_unapplied_group, has_switched_up_to, has_write_failed, is_due_to_retire, is_within,
  live_records_fit, moved_size, stored_size, was_found_done, was_retired, was_written, written_size,
}
import ./value { Change }
import ./writer { Writer }

pub type Log {
  pub readonly ring: Ring,
  // Where the next group goes. It's the end of the sector if the head can't take any more.
  end: Size = ring.header_size,
  // The bytes that live records take up, in all sectors.
  pub readonly live_size: Int = 0,
  // The bytes that the largest of them took up when the log was opened.
  pub readonly largest_at_startup: Size = 0,
  hints: Hints = Hints.new(),
}

pub fn Log.format(geometry: Geometry) -> Log fails ChipFailed {
  Log { ring: Ring.format(geometry) }
}

// Makes any erases that a cut format left undone.
pub fn Log.finish_format(edit self) fails ChipFailed { @ring.finish_format() }

// Checks that the chip hasn't been formatted since the log was opened.
pub fn Log.check_is_current(edit self) fails Unusable | ChipFailed {
  claim @live_size == old @live_size and @ring.geometry == old @ring.geometry

  @ring.check_is_current()

  // A format that finds no header starts the sequence again, so it may have written this very
  // header. Then only the missing records give it away.
  sector_size = @ring.geometry.sector_size
  if @ring.used == 1 and (@live_size > 0 or ring.header_size < @end < sector_size) {
    first_header = Scan { ..@records(0), end: ring.header_size + record.header_size }
    if first_header.is_rest_blank() { fail Unusable.reformatted }
  }

  // As at startup, nothing is appended while a turn is unfinished.
  if @ring.is_turning() { @end = sector_size }
}

// The bytes that can still be appended to the head.
fn Log.room(self) -> Int { @ring.geometry.sector_size - @end }

// The records of the sector that was the head this many turns ago.
fn Log.records(self, age: Size) -> Scan {
  require age < @ring.used

  end = if age == 0 { @end } else { @ring.geometry.sector_size }
  Scan { sector: @ring.behind_head(age), offset: ring.header_size, end }
}
