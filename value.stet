// The types that a setting can have, and their bytes.

import ./record { Kind }

// Text and bytes are borrowed, so saving and reading them needs no heap.
pub type Value = flag(Bool) | int(Int) | float(F64) | text(Str) | bytes([u8])

pub type Change = set(u16, Value) | remove(u16)

pub fn Change.key(self) -> u16 {
  match self {
    :set(key, _) | :remove(key) => key
  }
}

// The bytes that a change takes up in flash, and so in a group.
pub fn Change.span(self) -> Size {
  record.header_size + match self {
    :remove(_) => 0
    :set(_, :flag(_)) => 1
    :set(_, :int(_) | :float(_)) => 8
    :set(_, :text(text)) => text.size
    :set(_, :bytes(bytes)) => bytes.size
  }
}

// Calls `use` with what a change's record holds.
internal inline fn Change.with_contents<R: Owned, E>(self, use: fn(Kind, [u8]) -> R fails E) -> R
    fails E {
  match self {
    :remove(_) => use(:removal, [])
    :set(_, :flag(flag)) => use(:flag, [u8(Int(flag))])
    :set(_, :int(int)) => use(:int, u64.wrap(int).le_bytes())
    :set(_, :float(float)) => use(:float, float.bits().le_bytes())
    :set(_, :text(text)) => use(:text, text.bytes)
    :set(_, :bytes(bytes)) => use(:bytes, bytes)
  }
}

// Whether some value has these contents.
pub fn is_valid(kind: Kind, bytes: [u8]) -> Bool {
  match kind {
    :removal | :range_removal(_) => false
    :flag => bytes is [0 | 1]
    :int | :float => bytes.size == 8
    :text => bytes.utf8() is not none
    :bytes => true
  }
}

pub fn flag_of(bytes: [u8; 1]) -> Bool { bytes[0] == 1 }
pub fn int_of(bytes: [u8; 8]) -> Int { Int.wrap(bytes.load_le64(0)) }
pub fn float_of(bytes: [u8; 8]) -> F64 { F64.from_bits(bytes.load_le64(0)) }
