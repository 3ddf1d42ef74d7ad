// Works out which sectors are in use on a chip that may be damaged, for a repair or a format.

part of ring

pub type Recovery =
  | current(Ring)   // No later sector has taken over, though some of these may be unreadable.
  | headless(Ring)  // A later sector may have taken over, and been lost.
  | unknown(Ring)   // No sector can be vouched for. This is the empty ring to start again with.

// Returns none if there's no header for this geometry, even with one bit flipped back.
pub fn recover(geometry: Geometry) -> Recovery? fails ChipFailed {
  claim if succeeds and result is some(:current(ring) | :headless(ring) | :unknown(ring)) {
    ring.geometry == geometry
  }

  survey(geometry).recovery()
}

fn Survey.recovery(self) -> Recovery? fails ChipFailed {
  claim if succeeds and result is some(:current(ring) | :headless(ring) | :unknown(ring)) {
    @newest_mended is some(newest) and ring.geometry == newest.geometry
  }

  ring = try @newest_believable()
  is_headless = ring.may_have_lost_head()
  if ring.outdating_successor(is_headless) is some(next) { return :unknown(next.after_format()) }
  if ring.may_be_outdated(is_headless) { return :unknown(ring.after_format()) }
  if is_headless { :headless(ring) } else { :current(ring) }
}

// The newest ring, unless its header is a bit short and may be a torn one. That would be in a spare
// that may have been half erased since, so then it's the ring before.
fn Survey.newest_believable(self) -> Ring? fails ChipFailed {
  newest = try @newest_mended
  if @newest == newest { return newest }
  previous = survey(newest.geometry, skipped: newest.head).newest_mended else return newest
  may_be_torn = previous.spare() == newest.head and not previous.has_handed_over(newest)
  if may_be_torn and previous.is_whole() { previous } else { newest }
}

// Whether a later head may have taken over, and been lost. A turn that moves nothing marks this
// head, and one that reclaims leaves the oldest sector emptied or erased.
fn Ring.may_have_lost_head(self) -> Bool fails ChipFailed {
  if @due_for_reclaim() is none { return @status.is_superseded() }
  (@status.is_emptied() or @may_have_turned()) and not @is_readable(@used - 1)
}

// Whether this head began a turn, and didn't find the oldest sector damaged already.
fn Ring.may_have_turned(self) -> Bool { @status.has_begun_erase() and not @status.is_vouched_for() }

// Returns the next ring, if its header is past mending but shows that these sectors may all be out
// of date. That's a format that has been saved to, or a turn that has left no other sign.
fn Ring.outdating_successor(self, is_headless: Bool) -> Ring? fails ChipFailed {
  next = try @successor()
  if not @has_handed_over(next) { return none }
  is_format = next.sequence != @sequence + 1
  is_outdated = if is_format { next.has_first_record() } else { not is_headless }
  if is_outdated { next } else { none }
}

// Whether so much is lost that there's no telling which of these sectors are out of date.
fn Ring.may_be_outdated(self, is_headless: Bool) -> Bool fails ChipFailed {
  // This is also what's left if a format was cut short in its erases, and then lost its header.
  if @may_have_turned() and @condition_of(@used - 1) is :lost { return true }

  // A repair makes the lost turns again. If it were cut short, it would then meet that header.
  is_headless and @has_distant_successor()
}

// Whether the sector that was the head this many turns ago can be trusted to hold its records.
pub fn Ring.is_readable(self, age: Size) -> Bool fails ChipFailed { @condition_of(age) is :in_use }

// Starts a turn, though the oldest sector may be unreadable.
pub fn Ring.start_repair_turn(edit self) fails ChipFailed {
  if not @status.has_begun_erase()
      and not @status.is_vouched_for()
      and not @is_readable(@used - 1) {
    @vouch()
  }

  @start_turn()
}

// Records that the oldest sector was found damaged while this was the head. Once the head's turn
// has begun, a repair would otherwise take the loss of that sector for the work of a later head.
pub fn Ring.vouch(self) fails ChipFailed { mark(@head, :vouched) }

// An empty ring for a chip with no header left. The old sequence is unknown, and an earlier
// `Settings` mustn't meet its own header again, so the new one is a large digest of the sector.
pub fn Ring.first_after(geometry: Geometry, sector: Size) -> Ring fails ChipFailed {
  var buffer = [erased; header_size], digest: u32 = 0
  for at in 0..geometry.sector_size by header_size {
    size = min(header_size, geometry.sector_size - at)
    Flash.read(sector, at, edit buffer[..size])
    digest = crc.crc32(digest, buffer[..size])
  }

  head = (sector + 1) % geometry.sector_count
  Ring { geometry, head, used: 1, sequence: (Int(digest) + 1) << 28 }
}

// Whether a header of any format is for another geometry, even if one of its bits has flipped.
pub fn names_other_geometry(geometry: Geometry) -> Bool fails ChipFailed {
  for sector in 0..geometry.sector_count {
    bytes = read_mended_bytes(sector) else continue
    if geometry_in(bytes) != geometry { return true }
  }

  false
}

// Returns a sector that shows that the chip has held settings.
pub fn find_used_sector(geometry: Geometry) -> Size? fails ChipFailed {
  for sector in 0..geometry.sector_count {
    if has_older_header(sector) or was_turning(sector) { return sector }
    if scan.holds_whole_record(sector, geometry.sector_size) { return sector }
  }

  none
}

// Whether a sector has a whole header in an older format.
fn has_older_header(sector: Size) -> Bool fails ChipFailed {
  var bytes = [erased; header_size]
  Flash.read(sector, 0, edit bytes)
  older_magics.any(older => bytes[1..4] == older.bytes) and passes_checksum(bytes)
}

// Whether a head had begun to erase the next sector, even if a bit of its header has flipped.
fn was_turning(sector: Size) -> Bool fails ChipFailed {
  header = read_mended_header(sector) else return false
  header.status.has_begun_erase() and not header.status.is_emptied()
}

type Condition = in_use | emptied | lost

fn Ring.condition_of(self, age: Size) -> Condition fails ChipFailed {
  header = read_mended_header(@behind_head(age)) else return :lost
  if header.geometry != @geometry or header.sequence != @sequence - age { return :lost }
  if header.status.is_emptied() { return :emptied }
  if @still_uses(header, age) { :in_use } else { :lost }
}

fn Ring.is_whole(self) -> Bool fails ChipFailed {
  for age in 0..@used {
    if not @is_readable(age) { return false }
  }

  not @status.is_followed()
}

// Whether the next head has marks that are only made once its header is whole.
fn Ring.has_handed_over(self, next: Ring) -> Bool fails ChipFailed {
  status = SectorStatus.read(next.head)
  if next.sequence == @sequence + 1 { status.has_begun_erase() } else { status.is_confirmed() }
}

// Whether a header that's past mending follows on from this one, with lost ones between.
fn Ring.has_distant_successor(self) -> Bool fails ChipFailed {
  var later = copy self
  for _ in 1..@geometry.sector_count {
    later = later.after_turn()
    if later.successor() is some(next) and later.has_handed_over(next) { return true }
  }

  false
}

fn Ring.has_first_record(self) -> Bool fails ChipFailed {
  var status = [erased]
  Flash.read(@head, header_size, edit status)
  status[0] != erased
}

fn read_mended_header(sector: Size) -> Header? fails ChipFailed {
  decode_header(try read_mended_bytes(sector))
}

fn read_mended_bytes(sector: Size) -> [u8; header_size]? fails ChipFailed {
  var bytes = [erased; header_size]
  Flash.read(sector, 0, edit bytes)
  mend(bytes)
}

// Returns a header's bytes, if they pass their checksum with at most one bit flipped back.
fn mend(as_read: [u8; header_size]) -> [u8; header_size]? {
  var bytes = as_read
  if bytes[1] != magic[0] and bytes[2] != magic[1] { return none }
  if passes_checksum(bytes) { return bytes }
  for position in 1..header_size {
    for bit in 0..8 {
      bytes[position] ^= u8(1) << bit
      if passes_checksum(bytes) { return bytes }
      bytes[position] ^= u8(1) << bit
    }
  }

  none
}
