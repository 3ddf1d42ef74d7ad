// How much room the current values of a damaged chip take up, and what that means for its limits.
// Limits are only at fault if the undamaged values don't fit them, since damage may add any size.

import ./damaged_log { DamagedLog }
import ./damaged_scan { Mended }
import ./flash { ChipFailed }
import ./limits { Limits }
import ./problems { Refusal, Unusable }

pub data Footprint {
  // The bytes of the values that fit in a group, and of the undamaged ones among those.
  size: Int = 0,
  undamaged_size: Int = 0,
  // Whether some value is too large for a group, and fails its checksum or passes it.
  has_damaged_oversized: Bool = false,
  has_intact_oversized: Bool = false,
}

// Reads every verdict, and so fails as those do at a loss that isn't allowed. It stops early only
// at an intact value that's too large, since that settles the `refusal`.
pub fn Footprint.of(log: DamagedLog, max_group_size: Size) -> Footprint
    fails Unusable | ChipFailed {
  var footprint = Footprint {}
  for age in 0..log.ring.used {
    suspect_tail = log.suspect_tail(age, max_group_size)
    for verdict in log.verdicts(age) {
      decreases _rest.bytes_left()

      :current(found) = verdict else continue
      span = found.record.header.span()
      if span <= max_group_size {
        footprint.size += span
        if is_undamaged(found, suspect_tail) { footprint.undamaged_size += span }
      } else if found.record.is_intact() {
        return Footprint { ..footprint, has_intact_oversized: true }
      } else {
        footprint.has_damaged_oversized = true
      }
    }
  }

  footprint
}

// Says why the limits won't do, if the undamaged values don't fit them.
pub fn Footprint.refusal(self, limits: Limits) -> Refusal? {
  if @has_intact_oversized { return :bad_max_group_size }
  if @undamaged_size > limits.capacity { :full } else { none }
}

// Whether all of the values fit, so that none has to be given up.
pub fn Footprint.fits(self, limits: Limits) -> Bool {
  not @has_intact_oversized and not @has_damaged_oversized and @size <= limits.capacity
}

pub fn is_undamaged(found: Mended, suspect_tail: Size) -> Bool fails ChipFailed {
  found.standing is not :doubtful
    and found.record.offset < suspect_tail
    and found.record.is_intact()
}
