// Reads the records of one sector as `Scan` does, but sees through a flipped bit in a header.

import ./flash { ChipFailed, Flash, erased }
import ./problems { Unusable }
import ./record { Header, Status }
import ./scan { Record, Scan }

// What a record's status says of its value. A later record that covers its key has the last word.
pub type Standing =
  | applied
  | committed  // It begins a group that hasn't been applied.
  | doubtful   // It's current only if there's certainly no later one.
  | retired    // There has to be a later one.

// The record's header says `applied`, and `status` is the byte that's on the chip.
pub data Mended { record: Record, status: u8, standing: Standing }

// Whether the status is just as a finished save leaves one.
pub fn Mended.has_final_status(self) -> Bool {
  @status == Status.applied.byte or @status == Status.retired.byte
}

// Why there are no more records.
pub type Ending =
  | clean
  | torn_commit  // The next status isn't valid, but a torn commit and a flipped bit explain it.
  | damaged      // What follows is never searched for records, since a value can look like one.

// The committed records between two offsets. Once they run out, `offset` is where they ended.
pub data DamagedScan {
  sector: Size,
  offset: Size,
  end: Size,
  // Only the head can hold a group that hasn't been applied. Anywhere else, that's damage.
  may_hold_group: Bool = false,
  ending: Ending = :clean,
}

pub DamagedScan is Iterator {
  fn next(edit self) -> Mended? fails ChipFailed uses Flash {
    claim @end == old @end
    claim if succeeds and result is not none { old @offset < @offset <= @end }

    start = @offset
    found = try @step()
    if record.status_of(found.status) is not none | some(:committed) { return found }

    // This may begin a group whose old values are still live, so it counts whole or not at all.
    var rest = copy self
    while rest.step() is not none {}
    if rest.ending is :clean { return found }
    @offset = start
    @ending = :damaged
    none
  }
}

// Returns the first record of a group that hasn't been applied, if the records end with a whole
// one.
pub fn DamagedScan.unapplied_group(self) -> Mended? fails ChipFailed {
  var records = DamagedScan { ..self, may_hold_group: true }, group: Mended? = none
  while records.step() is some(found) {
    if group is some(first) {
      replaces_first = found.record.header.covers(first.record.header.key)
      if found.standing is :committed or replaces_first { return none }
    } else if found.standing is :committed {
      group = found
    }
  }

  if records.ending is :clean { group } else { none }
}

// Whether the record that was just read may be where the damage begins. A header that's passed its
// check by chance may have any size, which could leave the settings too large to open.
pub fn DamagedScan.casts_doubt_on(self, latest: Record) -> Bool fails ChipFailed {
  var rest = copy self
  rest.next() is none and rest.ending is :damaged and not is_confirmed(latest)
}

// Reads one record, without looking beyond it.
fn DamagedScan.step(edit self) -> Mended? fails ChipFailed {
  if @end - @offset < record.header_size { return none }
  var bytes = [erased; record.header_size]
  Flash.read(@sector, @offset, edit bytes)
  if record.status_of(bytes[0]) is some(:uncommitted) { return none }
  word = bytes.load_le64(0)
  found = @mend(word) else {
    @ending = @ending_at(word)
    return none
  }

  @offset += found.record.header.span()
  found
}

// Returns the record that begins with this word, if there's no doubt of its header.
fn DamagedScan.mend(self, word: u64) -> Mended? fails ChipFailed {
  status = u8.wrap(word)
  standing = try standing_of(status)
  if standing is :committed and not @may_hold_group { return none }
  as_read = Header.decode(as_applied(word))
  found = try @record_of(as_read else try Header.mend(as_applied(word)))
  is_whole = as_read is not none and record.status_of(status) is not none
  if is_whole or is_confirmed(found) { Mended { record: found, status, standing } } else { none }
}

fn DamagedScan.record_of(self, header: Header) -> Record? {
  if header.span() > @end - @offset or not has_possible_size(header) { return none }
  Record { sector: @sector, offset: @offset, header }
}

fn has_possible_size(header: Header) -> Bool {
  (header.kind, header.size) is (:removal | :range_removal(_), 0)
    | (:flag, 1)
    | (:int | :float, 8)
    | (:text | :bytes, _)
}

// Says what to make of a word that isn't a record's header.
fn DamagedScan.ending_at(self, word: u64) -> Ending fails ChipFailed {
  status = u8.wrap(word)
  if not is_near(status, :uncommitted) { return :damaged }
  after_status = Scan { sector: @sector, offset: @offset + 1, end: @end }
  if after_status.is_rest_blank() { return :clean }

  // Behind a torn commit, the group is whole, and nothing has been retired from it.
  if not record.is_flipped_torn_commit(status) { return :damaged }
  header = Header.decode(as_applied(word)) else return :damaged
  first = @record_of(header) else return :damaged
  if not first.is_intact() { return :damaged }
  {
    for found in Scan { ..after_status, offset: @offset + header.span() } {
      if found.header.status is not :applied or not found.is_intact() { return :damaged }
    }
  } catch Unusable(_) {
    return :damaged
  }

  :torn_commit
}

fn standing_of(status: u8) -> Standing? {
  if status == Status.applied.byte { return :applied }
  if status == Status.retired.byte { return :retired }
  if is_near(status, :applied) { return :doubtful }
  if is_near(status, :retired) { return :retired }
  if is_near(status, :half_retired) or is_near(status, :half_retired_2) { return :doubtful }
  if is_near(status, :committed) { :committed } else { none }
}

// Whether a byte has this meaning, or had it before one bit flipped.
fn is_near(byte: u8, status: Status) -> Bool {
  flips: [u8; 9] = [0, 1, 2, 4, 8, 16, 32, 64, 128]
  flips.any(flip => record.status_of(byte ^ flip) == status)
}

fn as_applied(word: u64) -> u64 { (word & ~0xff) | u64(Status.applied.byte) }

// Whether the record's checksum bears its header out.
pub fn is_confirmed(found: Record) -> Bool fails ChipFailed {
  is_explained(found.header, found.header.checksum ^ found.value_checksum())
}

// Startup doesn't notice a flipped bit in a value, so one may be there already. In a long value,
// that would explain so many differences that a wrong header could pass.
fn is_explained(header: Header, difference: u16) -> Bool {
  if difference is 0 | 0xffff { return true }
  (header.kind, header.size) is (:flag, 1) | (:int | :float, 8)
    and flip_differences.last_items(8 * header.size).has(difference)
}

// How each bit of a value's last 8 bytes changes its checksum.
const flip_differences: List<u16> =
  List.filled_by(64, bit => { record.extend_checksum(0, (u64(1) << bit).le_bytes()) })

// The header for a record's copy. A damaged value gets the complement of its checksum, so that it
// still reads as damaged, and yet can confirm its header if a bit flips there later.
pub fn header_for_copy(found: Record) -> Header fails ChipFailed {
  checksum = found.value_checksum()
  is_intact = checksum == found.header.checksum
  Header {
    ..found.header,
    status: :applied,
    checksum: if is_intact { checksum } else { ~checksum },
  }
}
