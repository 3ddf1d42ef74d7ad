// The first byte of a sector, which says how far it has got since its erase. It only ever loses
// bits, and each step in the sector's life clears those of one mark:
//
// 1. Its header is written, and it becomes the head. Its status is blank.
// 2. A turn marks it as `turning`, and then erases the spare.
// 3. The spare gets its header, and takes over. If that turn moved no records, this sector is
//    marked as `followed`.
// 4. Once a turn has moved this sector's own records, it's marked as `emptied`, and is the spare.
//
// The last two marks show that a later head existed, even if its header is lost. Any mark may be
// torn or have a bit flip, so each question below says how many bits it takes, and why.

import ./flash { ChipFailed, Flash, erased }

pub table Mark | bits: u8 {
  sealed       | 0b0000_0001  // Nothing more may be appended to this head.
  confirmed    | 0b0000_0010  // This head began a ring that replaces another, and its header is whole.
  turning      | 0b0000_0011  // A turn has begun. That seals the head, and confirms it too.
  vouched      | 0b0000_0100  // The oldest sector was found damaged while this was the head.
  followed     | 0b0001_1100  // The next sector has taken over, and no records were moved.
  emptied      | 0b1110_0000  // This sector's records have been moved, so they're out of date.
}

pub data SectorStatus { byte: u8 = erased }

pub fn SectorStatus.read(sector: Size) -> SectorStatus fails ChipFailed {
  var bytes = [erased]
  Flash.read(sector, 0, edit bytes)
  SectorStatus { byte: bytes[0] }
}

// Makes a mark on the chip. The status is read afresh, since a bit may have flipped since startup.
pub fn mark(sector: Size, made: Mark) fails ChipFailed {
  status = SectorStatus.read(sector)
  if not status.has_all(made) { Flash.program(sector, 0, [status.plus(made).byte]) }
}

pub fn SectorStatus.plus(self, made: Mark) -> SectorStatus {
  SectorStatus { byte: @byte & ~made.bits }
}

pub fn SectorStatus.is_blank(self) -> Bool { @byte == erased }

// Whether the next save has to turn before it appends. A needless turn is harmless, so one bit is
// enough.
pub fn SectorStatus.is_sealed(self) -> Bool { @has_all(:sealed) }

pub fn SectorStatus.is_confirmed(self) -> Bool { @has_all(:confirmed) }

// Whether a turn has got as far as erasing the spare. A repair may give up settings because of
// that, so it takes both bits, and neither a flip nor a repair's own seal can pass for it.
pub fn SectorStatus.has_begun_erase(self) -> Bool { @has_all(:turning) }

// Whether it's unsafe to write to the spare, which may be half erased. Either bit is enough, since
// the other may have flipped back.
pub fn SectorStatus.may_have_begun_erase(self) -> Bool { @has_any(:turning) }

// These two go by the majority of three bits, so that one flip neither makes nor undoes them.
pub fn SectorStatus.is_followed(self) -> Bool { @has_most(:followed) }
pub fn SectorStatus.is_emptied(self) -> Bool { @has_most(:emptied) }

// Whether a later sector has taken over.
pub fn SectorStatus.is_superseded(self) -> Bool { @is_followed() or @is_emptied() }

// Whether a missing oldest sector can be put down to damage, and not to a later head's erase.
// `vouched` is one bit of `followed`, and too few to pass for it. Any of those bits will do here,
// since a turn that marks its old head as `followed` has emptied nothing.
pub fn SectorStatus.is_vouched_for(self) -> Bool { @has_any(:followed) }

// Whether startup should write a mark that this sector, once the head, ought to have by now. It
// does that until every bit is clear, so a mark can count and still be owed. But if no bit of
// `turning` is left, an erase has reached the sector, and it mustn't be written to.
pub fn SectorStatus.is_owed(self, due: Mark) -> Bool { @has_any(:turning) and not @has_all(due) }

fn SectorStatus.has_all(self, made: Mark) -> Bool { (@byte & made.bits) == 0 }
fn SectorStatus.has_any(self, made: Mark) -> Bool { (@byte & made.bits) != made.bits }
fn SectorStatus.has_most(self, made: Mark) -> Bool { (~@byte & made.bits).count_ones() >= 2 }
