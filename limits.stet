// How much may be saved, so that reclaiming sectors can always make room for another group.
//
// One sector is spare. If the others hold no more than `capacity` between them, then at least one
// holds so little that the largest group fits beside it. Reclaiming them in turn reaches that one.

import ./flash { Geometry }
import ./record
import ./ring

pub data Limits { max_group_size: Size, capacity: Int }

const smallest_group = record.header_size + 1

// By default, a group may take up a quarter of a sector. Returns none if the size that's asked for
// wouldn't hold a flag, or would leave no capacity.
pub fn Limits.of(geometry: Geometry, max_group_size: Size?) -> Limits? {
  spec asked = max_group_size else { (geometry.sector_size - 24) / 4 }

  claim (result is not none) == (9 <= asked < geometry.sector_size - 24)
  claim if result is some(limits) { limits.max_group_size == asked }

  sector_room = geometry.sector_size - ring.header_size
  group_size = max_group_size else { sector_room / 4 }
  if not (smallest_group <= group_size < sector_room) { return none }
  Limits {
    max_group_size: group_size,
    capacity: (geometry.sector_count - 1) * (sector_room - group_size),
  }
}

// Whatever sectors the live records are in, one has room for the largest group once it's reclaimed.
// `Settings.save_group` claims the same of the reclaims that it really makes.
pub proof fn some_sector_has_room(geometry: Geometry, max_group_size: Size?, live_sizes: [Size]) {
  require live_sizes.size == geometry.sector_count - 1

  claim if Limits.of(geometry, max_group_size) is some(limits)
      and live_sizes.sum() <= limits.capacity {
    any live_size in live_sizes {
      ring.header_size + live_size + limits.max_group_size <= geometry.sector_size
    }
  }
}
