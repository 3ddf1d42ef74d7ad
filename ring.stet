// The sectors, which are used in turn. Records are appended to the newest, the head. The one after
// it is the spare, and is never in use, so a power cut may leave anything there.
//
// A sector begins with this header. Numbers are little-endian.
//
//     0   status          4   sector size (4)    10  sectors in use (2)    20  CRC-32 of 1..20
//     1   "FS3"           8   sector count (2)   12  sequence (8)
//
// sector_status.stet explains the status. The header is written after the values that were moved
// into the sector, so a move counts only once it's complete. An interrupted one starts again from
// an erase, and so costs no room.

part damaged_ring

import crc
import ./flash { ChipFailed, Flash, Geometry, erased }
import ./problems { Unusable }
import ./scan
import ./sector_status { Mark, SectorStatus, mark }

pub const header_size = 24

// The records of the older formats had other status bits or checks, so their sectors mustn't be
// taken for ours.
const magic = "FS3"
const older_magics: [Str] = ["FS1", "FS2"]

// No chip survives this many erases, so a header that says it has isn't one of ours.
const impossible_sequence = 1 << 62

// The sequence is one more than that of the sector before. `used` counts the sectors that hold
// settings while this one is the head.
type Header { status: SectorStatus, geometry: Geometry, used: u16, sequence: Int }

pub type Ring {
  pub readonly geometry: Geometry,
  pub readonly head: Size,
  pub readonly used: Size,
  sequence: Int,
  status: SectorStatus = SectorStatus {},
  // A format was cut short in its erases, and has left a header of the ring before this one.
  has_leftovers: Bool = false,
} where head < geometry.sector_count, 1 <= used < geometry.sector_count

// Finds the head, and checks that the sectors behind it are all there.
pub fn Ring.open(geometry: Geometry) -> Ring fails Unusable | ChipFailed {
  claim if succeeds { result.geometry == geometry }

  headers = survey(geometry)
  if headers.has_other_geometry { fail Unusable.wrong_geometry }
  var ring = headers.newest else fail Unusable.unformatted

  // Any of these may mean that the real head has lost its header. Going on would bring back old
  // values.
  if ring.status.is_superseded() { fail Unusable.damaged }
  if ring.successor() is not none { fail Unusable.damaged }
  for age in 1..ring.used {
    header = read_header(ring.behind_head(age)) else fail Unusable.damaged
    if not ring.still_uses(header, age) { fail Unusable.damaged }
  }

  // This ring's own headers go back only as far as the sector that it emptied last.
  ring.has_leftovers = headers.oldest_sequence < ring.sequence - ring.used
  ring.finish_taking_over()
  ring
}

// Whether this header is that of the sector that was the head this many turns ago, and its records
// haven't been moved since. An erase that's cut short may wipe a status, and leave the rest.
fn Ring.still_uses(self, header: Header, age: Size) -> Bool {
  header.sequence == @sequence - age
    and not header.status.is_emptied()
    and (age == 0 or not header.status.is_blank())
}

// Checks that no format has taken effect since the ring was opened. Sectors are erased in turn, so
// the new header stays in the spare until this head's is gone.
pub fn Ring.check_is_current(edit self) fails Unusable | ChipFailed {
  claim @geometry == old @geometry

  if @successor() is not none {
    fail if read_header(@spare()) is none { Unusable.damaged } else { Unusable.reformatted }
  }

  var bytes = [erased; header_size]
  Flash.read(@head, 0, edit bytes)
  differences = @differences_from(bytes)
  if differences == 1 { fail Unusable.damaged }
  if differences > 1 { fail Unusable.reformatted }
  status = SectorStatus { byte: bytes[0] }
  if status.is_superseded() { fail Unusable.damaged }

  // A format that stopped before its header has left what an interrupted turn would.
  if status.is_sealed() { @status = @status.plus(:sealed) }
}

// Starts a ring with no records. That takes effect with one header's write, and only then are the
// old sectors erased, so a power cut can't leave some of the old settings without the others.
pub fn Ring.format(geometry: Geometry) -> Ring fails ChipFailed {
  claim if succeeds { result.geometry == geometry }

  // Until the new header has been written, it erases only the sector that a repair would erase
  // first.
  claim before Flash.erase(sector) {
    Ring.write_header returned _
      or last Survey.recovery returned none
      or (Flash.erase never called
        and last Survey.recovery returned some(recovery)
        and match recovery {
          :current(found) | :headless(found) => sector == found.spare()
          :unknown(empty) => sector == empty.head
        })
  }

  // Any sector may be half erased, apart from the head that a repair would go on from.
  claim before Flash.program(sector, _, _) {
    Flash.erase(sector) returned _
      or (last Survey.recovery returned some(:current(found) | :headless(found))
        and sector == found.head)
  }

  // If the power fails, startup may repair the chip. So this has to agree with a repair on which
  // sectors are in use, even if their headers are damaged.
  headers = survey(geometry)
  if headers.recovery() is some(recovery) {
    empty = match recovery {
      :current(found) | :headless(found) => {
        mark(found.head, :turning)
        found.after_format()
      }

      :unknown(empty) => empty
    }

    empty.start_afresh()
    return empty
  }

  ring = Ring { geometry, head: 0, used: 1, sequence: 0 }
  if headers.has_other_geometry {
    Flash.erase(ring.head)
    ring.write_header()
    ring.erase_unused()
    return ring
  }

  // With no header, there are no settings to keep, and the sequence starts again. So the erases
  // come first, or a damaged header that's left could pass for this ring's lost successor.
  for sector in 0..geometry.sector_count {
    invariant sector == 0 or Flash.erase(0) returned _

    Flash.erase(sector)
  }

  ring.write_header()
  ring
}

// Makes this empty ring take over from whatever the chip holds, and then erases the rest.
pub fn Ring.start_afresh(self) fails ChipFailed {
  Flash.erase(@head)
  @write_header()
  mark(@head, :confirmed)
  @erase_unused()
}

// Makes the erases that a cut format left undone. Until then, the old ring would take over again if
// this one lost its header. Any of its sectors may be half erased, so a mark can't prevent that.
pub fn Ring.finish_format(edit self) fails ChipFailed {
  // No sector that holds settings is erased.
  claim before Flash.erase(sector) {
    sector < old @geometry.sector_count
      and (old @head - sector).floor_mod(old @geometry.sector_count) >= old @used
  }

  claim if succeeds { not @has_leftovers }

  if not @has_leftovers { return }
  @erase_unused()
  @has_leftovers = false
}

// An older ring's head goes last, so that no older one can ever be the newest that's left of it.
fn Ring.erase_unused(self) fails ChipFailed {
  for age in reverse @used..@geometry.sector_count { Flash.erase(@behind_head(age)) }
}

// The sector that was the head this many turns ago.
pub fn Ring.behind_head(self, age: Size) -> Size {
  require age < @geometry.sector_count
  claim result < @geometry.sector_count

  if age <= @head { @head - age } else { @head + @geometry.sector_count - age }
}

pub fn Ring.spare(self) -> Size {
  claim result < @geometry.sector_count

  @behind_head(@geometry.sector_count - 1)
}

// The oldest sector, if the next turn has to empty it to keep one spare.
pub fn Ring.due_for_reclaim(self) -> Size? {
  // It's the sector that the turn after would erase, whenever that one holds settings.
  spec next_spare = (@head + 2) % @geometry.sector_count
  spec is_in_use = (@head - next_spare).floor_mod(@geometry.sector_count) < @used

  claim if is_in_use { result == next_spare } else { result is none }

  if @used == @geometry.sector_count - 1 { @behind_head(@used - 1) } else { none }
}

// Whether a turn has been started and not finished, or the head has been sealed as if one had.
pub fn Ring.is_turning(self) -> Bool { @status.is_sealed() }

// Starts a turn, or starts it again, by erasing the spare. It's erased now and not when it was
// emptied, since a sector that looks blank at startup may be only half erased.
pub fn Ring.start_turn(edit self) fails ChipFailed {
  // No sector that holds settings is erased. They're the head and those just before it.
  claim before Flash.erase(sector) {
    sector < old @geometry.sector_count
      and (old @head - sector).floor_mod(old @geometry.sector_count) >= old @used
  }

  // Each turn erases the sector after the head, and the head then moves there, so they wear evenly.
  claim before Flash.erase(sector) {
    sector == (old @head + 1) % old @geometry.sector_count and Flash.erase never called
  }

  // Startup can tell that the turn had begun.
  claim before Flash.erase {
    (old self).is_turning() or mark(old @head, :turning) returned _
  }

  if not @status.has_begun_erase() { @mark_head(:turning) }
  Flash.erase(@spare())
}

fn Ring.mark_head(edit self, made: Mark) fails ChipFailed {
  @status = @status.plus(made)
  mark(@head, made)
}

pub type Turn =
  | ordinary
  | repair         // The oldest sector may be unreadable.
  | sealed_repair  // The same, and nothing can ever be appended to the new head.

// Makes the spare the head. What's live in `due_for_reclaim` must have been copied there.
pub fn Ring.finish_turn(edit self, kind: Turn = :ordinary) fails ChipFailed {
  claim if succeeds { @head == (old @head + 1) % @geometry.sector_count }
  claim if succeeds {
    match (old self).due_for_reclaim() {
      some(emptied) => mark(emptied, :emptied) returned _
        or (kind is not :ordinary and Ring.is_readable returned false)
      none => mark(old @head, :followed) returned _
    }
  }

  claim before mark(_, made) {
    Ring.write_header returned _ or (kind is :sealed_repair and made is :sealed)
  }

  // No sector drops out of use, except the one that was due to be emptied.
  claim if succeeds {
    @used == old @used + if (old self).due_for_reclaim() is none { 1 } else { 0 }
  }

  var next = @after_turn()
  if kind is :sealed_repair { next.mark_head(:sealed) }
  next.write_header()
  match @due_for_reclaim() {
    // An unreadable sector isn't marked, since it may be half erased.
    some(emptied) => if kind is :ordinary or @is_readable(@used - 1) { mark(emptied, :emptied) }
    none => mark(@head, :followed)
  }

  self = next
}

fn Ring.after_turn(self) -> Ring {
  used = min(@used + 1, @geometry.sector_count - 1)
  Ring { geometry: @geometry, head: @spare(), used, sequence: @sequence + 1 }
}

// The gap in the sequence keeps the old head from being taken for the sector behind the new one.
fn Ring.after_format(self) -> Ring {
  Ring { geometry: @geometry, head: @spare(), used: 1, sequence: @sequence + 2 }
}

// Returns the ring that has taken over from this one, even if a byte of its header has been damaged
// since. A mark can't always show that, as an erase that's cut short may set it again.
fn Ring.successor(self) -> Ring? fails ChipFailed {
  var bytes = [erased; header_size]
  Flash.read(@spare(), 0, edit bytes)

  // A header that was never whole has no marks.
  damage_allowed = if (SectorStatus { byte: bytes[0] }).is_blank() { 0 } else { 1 }
  for next in [@after_turn(), @after_format()] {
    if next.differences_from(bytes) <= damage_allowed { return next }
  }

  none
}

// Counts the bytes of a header, after its status, that aren't as this ring would write them.
fn Ring.differences_from(self, bytes: [u8; header_size]) -> Int {
  expected = @header_bytes()
  var differences = 0
  for i in 1..header_size {
    if bytes[i] != expected[i] { differences += 1 }
  }

  differences
}

// Makes the mark that follows the head's header, if the power failed before that. What came before
// this head is a format, a turn that emptied a sector, or a turn that added one to the ring.
fn Ring.finish_taking_over(edit self) fails ChipFailed {
  if @has_leftovers { mark(@head, :confirmed) }
  if @status_of_last_emptied() is some(emptied) {
    @finish_emptying(emptied)
  } else {
    @finish_growing()
  }
}

// The spare's status, if it's the sector that this head's turn emptied. A repair would believe a
// header with a flipped bit, so that one needs its mark too.
fn Ring.status_of_last_emptied(self) -> SectorStatus? fails ChipFailed {
  if @due_for_reclaim() is none { return none }
  spare = try read_mended_header(@spare())
  if spare.sequence == @sequence - @used { spare.status } else { none }
}

// A new turn may have half erased the spare. Then it isn't marked, and the next save has to turn,
// which erases it.
fn Ring.finish_emptying(edit self, spare: SectorStatus) fails ChipFailed {
  if @is_turning() or not spare.is_owed(:emptied) { return }
  if @status.may_have_begun_erase() { @mark_head(:turning) } else { mark(@spare(), :emptied) }
}

// Marks the previous head as followed, if the turn since then moved no records.
fn Ring.finish_growing(self) fails ChipFailed {
  // With two sectors, the previous one is also the spare, which a new turn may have half erased.
  if @is_turning() and @behind_head(1) == @spare() { return }
  previous = read_mended_header(@behind_head(1)) else return
  has_grown = previous.sequence == @sequence - 1 and previous.used < @used
  if has_grown and previous.status.is_owed(:followed) { mark(@behind_head(1), :followed) }
}

// What the sectors' headers say.
type Survey {
  // The ring that the newest whole header describes.
  newest: Ring? = none,
  // The same, if those with a flipped bit count too.
  newest_mended: Ring? = none,
  oldest_sequence: Int = impossible_sequence,
  has_other_geometry: Bool = false,
}

// Reads each header once.
fn survey(geometry: Geometry, skipped: Size? = none) -> Survey fails ChipFailed {
  claim if succeeds and result.newest is some(ring) { ring.geometry == geometry }
  claim if succeeds and result.newest_mended is some(ring) { ring.geometry == geometry }

  var headers = Survey {}, bytes = [erased; header_size]
  for sector in 0..geometry.sector_count {
    if sector == skipped { continue }
    Flash.read(sector, 0, edit bytes)
    mended = mend(bytes) else continue
    header = decode_header(mended) else continue
    is_whole = mended == bytes
    if header.geometry != geometry {
      if is_whole { headers.has_other_geometry = true }
    } else if header.ring_at(sector) is some(found) {
      if is_whole { headers.newest = found.or_newer(headers.newest) }
      headers.newest_mended = found.or_newer(headers.newest_mended)
      headers.oldest_sequence = min(headers.oldest_sequence, found.sequence)
    }
  }

  headers
}

fn Ring.or_newer(self, other: Ring?) -> Ring {
  if other is some(ring) and ring.sequence >= @sequence { ring } else { self }
}

// The ring whose head has this header.
fn Header.ring_at(self, head: Size) -> Ring? {
  if not (1 <= @used < @geometry.sector_count) { return none }
  Ring { geometry: @geometry, head, used: @used, sequence: @sequence, status: @status }
}

fn passes_checksum(bytes: [u8; header_size]) -> Bool {
  bytes.load_le32(20) == crc.crc32(0, bytes[1..20])
}

fn read_header(sector: Size) -> Header? fails ChipFailed {
  var bytes = [erased; header_size]
  Flash.read(sector, 0, edit bytes)
  decode_header(bytes)
}

fn decode_header(bytes: [u8; header_size]) -> Header? {
  if bytes[1..4] != magic.bytes or not passes_checksum(bytes) { return none }
  sequence = bytes.load_le64(12)
  if sequence >= impossible_sequence { return none }
  geometry = try geometry_in(bytes)
  status = SectorStatus { byte: bytes[0] }
  Header { status, geometry, used: bytes.load_le16(10), sequence: Int(sequence) }
}

fn geometry_in(bytes: [u8; header_size]) -> Geometry? {
  Geometry {
    sector_size: try flash.SectorSize.of(bytes.load_le32(4)),
    sector_count: try flash.SectorCount.of(bytes.load_le16(8)),
  }
}

fn Ring.write_header(self) fails ChipFailed { Flash.program(@head, 0, @header_bytes()) }

fn Ring.header_bytes(self) -> [u8; header_size] {
  var bytes = [erased; header_size]
  bytes[0] = @status.byte
  bytes[1..4].copy_from(magic)
  bytes.store_le32(4, u32(@geometry.sector_size))
  bytes.store_le16(8, u16(@geometry.sector_count))
  bytes.store_le16(10, u16(@used))
  bytes.store_le64(12, u64(@sequence))
  bytes.store_le32(20, crc.crc32(0, bytes[1..20]))
  bytes
}
