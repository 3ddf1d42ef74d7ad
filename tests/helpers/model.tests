// A plain version of the settings, written from README.md, and random edits to try on both.

import flashsettings { Refusal }
import random

pub type Stored = flag(Bool) | int(Int) | float(F64) | text(Text) | bytes(List<u8>)

// A value of none is a removal. One with a last key removes a range, and is a group by itself.
pub data Edit { key: u16, value: Stored?, last_key: u16? = none }

pub fn range_removal(first: u16, last: u16) -> List<Edit> {
  [Edit { key: first, value: none, last_key: last }]
}

pub type Contents = Map<u16, Stored>

pub data Model { contents: Contents = Map(), max_group_size: Int, capacity: Int }

// There are few enough for edits to overlap, and enough to fill a chip. Some share their low bits.
pub const keys: [u16] = [0, 1, 2, 3, 4, 5, 6, 7, 32, 33, 64, 256, 257, 4096, 0xfffe, 0xffff]

pub fn Model.new(sector_count: Int, sector_size: Int, max_group_size: Int) -> Model {
  Model { max_group_size, capacity: (sector_count - 1) * (sector_size - 24 - max_group_size) }
}

pub fn size_of(value: Stored?) -> Int {
  8 + match value {
    none => 0
    some(:flag(_)) => 1
    some(:int(_) | :float(_)) => 8
    some(:text(text)) => text.size
    some(:bytes(bytes)) => bytes.size
  }
}

pub fn Model.used_size(self) -> Int { @contents.values().sum(value => size_of(value)) }

// Makes the edits, or says why not.
pub fn Model.save(edit self, edits: [Edit]) -> Refusal? {
  if edits is [only] and only.last_key is some(last) {
    @contents.retain((key, _) => key < only.key or key > last)
    return none
  }

  if edits.sum(one => size_of(one.value)) > @max_group_size { return :group_too_large }
  var next = copy self
  for one in edits {
    _ = next.contents.swap_remove(one.key)
    if one.value is some(value) { next.contents[one.key] = value }
  }

  if next.used_size() > @capacity { return :full }
  self = next
  none
}

pub fn random_edits(edit rng: random.Rng) -> List<Edit> {
  count = 1 + rng.below(4)
  random_edits_of(keys, count, edit rng)
}

pub fn random_edits_of(choices: [u16], count: Size, edit rng: random.Rng) -> List<Edit> {
  List.filled_by(count, _ => {
    value: Stored? = match rng.below(7) {
      0 => none
      1 => :flag(rng.chance(0.5))
      2 | 3 => :int(rng.below(3) - 1)
      4 => :float(rng.float())
      5 => :text("é".repeat(rng.below(20)))
      // Bytes that look like blank flash or like a status are the likeliest to mislead a reader.
      else => :bytes(List.filled_by(rng.below(30), _ => [u8(0xff), 0xfe, 0xfc, 0][rng.below(4)]))
    }

    Edit { key: choices[rng.below(choices.size)], value }
  })
}

// Its ends are on or beside some of these keys, and are sometimes the wrong way around.
pub fn random_range_removal(choices: [u16], edit rng: random.Rng) -> List<Edit> {
  var ends = List.filled_by(2, _ => {
    u16.wrap(choices[rng.below(choices.size)] + [0, 0, 1, -1][rng.below(4)])
  })

  if rng.chance(0.8) { ends.sort() }
  range_removal(ends[0], ends[1])
}

// With `has_ranges`, one group in five removes a range.
pub fn random_group(has_ranges: Bool, edit rng: random.Rng) -> List<Edit> {
  if has_ranges and rng.chance(0.2) { return random_range_removal(keys, edit rng) }
  random_edits(edit rng)
}
