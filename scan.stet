// Reads the records of one sector, and marks them.

import ./flash { ChipFailed, Flash, erased }
import ./problems { Unusable }
import ./record { Header, Kind, Status }
import ./terms { chip_holds, has_write_failed, is_within, stores }
import ./writer { buffer_size }

pub data Record { sector: Size, offset: Size, header: Header }

// The committed records between two offsets. Once they run out, `offset` is where they ended.
pub data Scan { sector: Size, offset: Size, end: Size }

pub Scan is Iterator {
  fn next(edit self) -> Record? fails Unusable | ChipFailed uses Flash {
    // Whatever follows a status that's still blank, no reader sees it or goes past it.
    claim every image: List<List<u8>> {
      if chip_holds(image) and image.get(old @sector)?.get(old @offset) == 0xff {
        not fails Unusable and @offset == old @offset and if succeeds { result is none }
      }
    }

    if @end - @offset < record.header_size { return none }
    var bytes = [erased; record.header_size]
    Flash.read(@sector, @offset, edit bytes)

    // The rest of an uncommitted header may be torn, so it can't be checked or skipped.
    if record.status_of(bytes[0]) is some(:uncommitted) { return none }
    header = Header.decode(bytes.load_le64(0)) else fail Unusable.damaged
    if header.span() > @end - @offset { fail Unusable.damaged }
    found = Record { sector: @sector, offset: @offset, header }
    @offset += header.span()
    found
  }
}

pub fn Scan.is_rest_blank(self) -> Bool fails ChipFailed {
  var buffer = [erased; buffer_size]
  for at in @offset..@end by buffer_size {
    size = min(buffer_size, @end - at)
    Flash.read(@sector, at, edit buffer[..size])
    if buffer[..size].any(byte => byte != erased) { return false }
  }

  true
}

// Whether a committed record begins at any byte of a sector, whatever damage lies ahead of it.
// Other data can match a header's one check byte by chance, so the value has to be intact too.
pub fn holds_whole_record(sector: Size, sector_size: Size) -> Bool fails ChipFailed {
  // The word holds the last 8 bytes that were read. Until there are that many, its status is blank.
  var buffer = [erased; buffer_size], word = u64.max_value()
  for at in 0..sector_size by buffer_size {
    size = min(buffer_size, sector_size - at)
    Flash.read(sector, at, edit buffer[..size])
    for i, byte in buffer[..size] {
      word = word >> 8 | u64(byte) << 56
      header = Header.decode(word) else continue
      offset = at + i + 1 - record.header_size
      if header.status is :uncommitted or header.span() > sector_size - offset { continue }
      found = Record { sector, offset, header }
      if found.is_intact() { return true }
    }
  }

  false
}

// Whether this is a setting's current value. It's only for when no group is being applied.
pub fn Record.is_live(self) -> Bool fails Unusable {
  match @header.status {
    :applied => not @header.kind.is_removal()
    :retired => false
    :uncommitted | :committed | :half_retired | :half_retired_2 => fail Unusable.damaged
  }
}

// Only the newest group can be committed and not yet applied. An older one may have been abandoned,
// and committed since by a flipped bit, so even a reader that wants other keys mustn't go past it.
pub fn Record.check_group_applied(self) fails Unusable {
  if @header.status is :committed { fail Unusable.damaged }
}

pub fn Record.value_offset(self) -> Size { @offset + record.header_size }

// Whether the record holds exactly this. A damaged value doesn't, so saving it again mends it.
pub fn Record.holds(self, kind: Kind, value: [u8]) -> Bool fails ChipFailed {
  claim every image: List<List<u8>> {
    if succeeds and chip_holds(image) and is_within(self, image) {
      result == stores(self, image, kind, value)
    }
  }

  if @header.kind != kind or @header.size != value.size { return false }
  if @header.checksum != record.checksum(value) { return false }
  var buffer = [erased; buffer_size]
  for at in 0..value.size by buffer_size {
    size = min(buffer_size, value.size - at)
    Flash.read(@sector, @value_offset() + at, edit buffer[..size])
    if buffer[..size] != value[at..at + size] { return false }
  }

  true
}

// Whether the value passes its checksum.
pub fn Record.is_intact(self) -> Bool fails ChipFailed { @value_checksum() == @header.checksum }

// The checksum of the value that's on the chip now.
pub fn Record.value_checksum(self) -> u16 fails ChipFailed {
  var buffer = [erased; buffer_size], checksum = record.checksum([])
  for at in 0..@header.size by buffer_size {
    size = min(buffer_size, @header.size - at)
    Flash.read(@sector, @value_offset() + at, edit buffer[..size])
    checksum = record.extend_checksum(checksum, buffer[..size])
  }

  checksum
}

pub fn mark(sector: Size, offset: Size, status: Status) fails ChipFailed {
  // A mark is one write of one byte, and has been made if the call returns.
  claim before Flash.program(to_sector, to_offset, bytes) {
    to_sector == sector and to_offset == offset and bytes == [status.byte]
  }

  claim Flash.program.calls.size == 1 and succeeds == (Flash.program returned _)

  Flash.program(sector, offset, [status.byte])
}

// Makes startup's decision on the group at this offset last, if its commit was torn.
pub fn settle(sector: Size, offset: Size, is_committed: Bool) fails ChipFailed {
  claim before Flash.program(to_sector, to_offset, bytes) {
    to_sector == sector
      and to_offset == offset
      and last Flash.read(sector, offset, status) returned _
      and bytes == [record.settled(status[0], is_committed)]
  }

  claim if succeeds { not has_write_failed() }

  var status = [erased]
  Flash.read(sector, offset, edit status)
  settled = record.settled(status[0], is_committed)
  if settled != status[0] { Flash.program(sector, offset, [settled]) }
}
