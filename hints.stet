// Remembers where a few settings are, so that most calls needn't search the chip. Each key has one
// slot, which it shares with others.

pub const slot_count = 32

// No record starts inside a sector's header, so these offsets are free to mean something else. That
// keeps a slot to 8 bytes.
const unknown: u32 = 0
const absent: u32 = 1

type Slot { key: u16, sector: u16 = 0, offset: u32 }

pub type Hints { slots: [Slot; slot_count] }
pub type Hint = unknown | absent | at(Size, Size)

pub fn Hints.new() -> Hints {
  Hints { slots: [Slot { key: 0, offset: unknown }; slot_count] }
}

// Keys 0 to 31 get a slot each. The higher bits are mixed in for keys such as 0x100 and 0x200.
pub fn slot_of(key: u16) -> Size {
  claim result < slot_count

  Int(key ^ key >> 5 ^ key >> 10) % slot_count
}

pub fn Hints.get(self, key: u16) -> Hint {
  slot = @slots[slot_of(key)]
  if slot.key != key or slot.offset == unknown { return :unknown }
  if slot.offset == absent { :absent } else { :at(slot.sector, slot.offset) }
}

pub fn Hints.note_at(edit self, key: u16, sector: Size, offset: Size) {
  @slots[slot_of(key)] = Slot { key, sector: u16(sector), offset: u32(offset) }
}

pub fn Hints.note_absent(edit self, key: u16) {
  @slots[slot_of(key)] = Slot { key, offset: absent }
}

pub fn Hints.note_range_absent(edit self, first: u16, last: u16) {
  claim every key: u16 {
    if first <= key <= last { @get(key) is not :at(_, _) } else { @get(key) == (old self).get(key) }
  }

  for edit slot in @slots {
    if first <= slot.key <= last { slot.offset = absent }
  }
}

// The keys that one pass over the chip is looking for. No two of them share a slot, so none of the
// hints that it finds will replace another.
pub type Wanted { keys: [u16; slot_count], taken: u32 = 0 }

pub fn Wanted.new() -> Wanted { Wanted { keys: [0; slot_count] } }

// Adds a key, unless an earlier one has its slot.
pub fn Wanted.add(edit self, key: u16) {
  claim if (old self).is_empty() { @has(key) }
  claim every other: u16 {
    if (old self).has(other) { @has(other) }
  }

  slot = slot_of(key)
  if (@taken & u32(1) << slot) != 0 { return }
  @keys[slot] = key
  @taken |= u32(1) << slot
}

pub fn Wanted.has(self, key: u16) -> Bool {
  slot = slot_of(key)
  (@taken & u32(1) << slot) != 0 and @keys[slot] == key
}

pub fn Wanted.cross_off(edit self, key: u16) { @taken &= ~(u32(1) << slot_of(key)) }
pub fn Wanted.is_empty(self) -> Bool { @taken == 0 }

pub fn Wanted.has_any_in(self, first: u16, last: u16) -> Bool { @slots_in(first, last) != 0 }

pub fn Wanted.cross_off_range(edit self, first: u16, last: u16) {
  @taken &= ~@slots_in(first, last)
}

// The bits of `taken` whose keys are in a range. Most ranges are one key, and need just its slot.
fn Wanted.slots_in(self, first: u16, last: u16) -> u32 {
  if first == last {
    return if @has(first) { u32(1) << slot_of(first) } else { 0 }
  }

  var slots: u32 = 0
  for slot, key in @keys {
    if first <= key <= last { slots |= u32(1) << slot }
  }

  slots & @taken
}

pub fn Hints.note_all_absent(edit self, wanted: Wanted) {
  for slot, key in wanted.keys {
    if (wanted.taken & u32(1) << slot) != 0 { @note_absent(key) }
  }
}
