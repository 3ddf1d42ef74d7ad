// A record holds one value of one setting, or says that the setting was removed. Its value follows
// this header, whose numbers are little-endian.
//
//     0  status     3  size (12 bits), then kind (4 bits)               7  CRC-8 of 1..7
//     1  key (2)    5  CRC-16 of the value, XOR a digest of 1..5 (2)
//
// The CRC-8 says which bit of a header has flipped. Worse damage can pass for one flip, but then
// the digest comes out wrong, and the value fails its checksum.
//
// A record may also say that every key from its own to a last one was removed. That has no value,
// so it fits in the smallest group. The last key takes the place of the value's CRC, and a digest
// of both keys takes that of the size.

import crc

pub const header_size = 8
pub const max_value_size = 0xfff

pub type ValueSize = Int where 0 <= it <= max_value_size

// A range removal holds its last key.
pub type Kind = removal | flag | int | float | text | bytes | range_removal(u16)

pub fn Kind.is_removal(self) -> Bool { self is :removal | :range_removal(_) }

// A record's status byte, which only ever loses bits.
//
// A group's first record is written as `uncommitted`, and the rest as `applied`. Readers stop at
// an uncommitted record, as they do at blank flash, so one write commits the whole group. The first
// record becomes `applied` once the values that the group replaces are `retired`.
//
// Each step clears several bits, so that one bit that flips with age can't pass for it, or undo it.
// The commit clears three, since a reader has to decide on a torn one, and goes by the majority.
pub table Status | byte: u8 {
  uncommitted    | 0xff
  committed      | 0xf8
  applied        | 0xe0
  half_retired   | 0xc0
  half_retired_2 | 0xa0
  retired        | 0x80
}

// Startup clears this in a group whose commit got only as far as one bit, and so didn't count.
const abandoned_bit: u8 = 0x80

pub data Header { status: Status, key: u16, kind: Kind, size: ValueSize, checksum: u16 }
  where kind is not :range_removal(_) or (size == 0 and checksum == empty_checksum)

// The bytes that the record takes up.
pub fn Header.span(self) -> Size { header_size + @size }

// A record replaces the earlier ones whose keys are from its own to this one.
pub fn Header.last_key(self) -> u16 {
  if @kind is :range_removal(last) { last } else { @key }
}

pub fn Header.covers(self, key: u16) -> Bool { @key <= key <= @last_key() }

pub fn Header.encode(self) -> u64 {
  claim result.le_bytes()[0] == @status.byte

  (size_bits, checksum_bits) = if @kind is :range_removal(last) {
    (range_digest(@key, last), last)
  } else {
    (@size, @checksum)
  }

  label = u32(@key) | u32(size_bits) << 16 | number_of(@kind) << 28
  fields = u64(label) | u64(checksum_bits ^ digest(label)) << 32
  u64(@status.byte) | fields << 8 | u64(syndrome(fields << 8) ^ intact_syndrome) << 56
}

// Returns none if the word isn't a header that `encode` and later marks could have made.
pub fn Header.decode(word: u64) -> Header? {
  if quick_syndrome(word) != intact_syndrome { return none }
  status = try status_of(u8.wrap(word))
  key = u16.wrap(word >> 8)
  size_bits = Int((word >> 24) & 0xfff)
  checksum_bits = u16.wrap(word >> 40) ^ digest(u32.wrap(word >> 8))
  kind = try kind_of(u8((word >> 36) & 0xf), last: checksum_bits)
  :range_removal(last) = kind
    else return Header { status, key, kind, size: size_bits, checksum: checksum_bits }

  if size_bits != range_digest(key, last) { return none }
  Header { status, key, kind, size: 0, checksum: empty_checksum }
}

// Returns the header that this word was, if one bit after its status has flipped since.
pub fn Header.mend(word: u64) -> Header? {
  for bit in 8..64 {
    if Header.decode(word ^ u64(1) << bit) is some(header) { return header }
  }

  none
}

// A search asks this of every record, and an index is much quicker than the table's comparisons.
pub fn status_of(byte: u8) -> Status? {
  claim result == meaning_of(byte)

  statuses[byte]
}

const statuses: List<Status?> = List.filled_by(256, byte => meaning_of(u8(byte)))

// A torn or flipped byte counts as the status that it's safe to go on from.
table meaning_of(byte: u8) -> Status? {
  // Blank, or with any one bit cleared.
  0xff or 0xfe or 0xfd or 0xfb or 0xf7 or 0xef or 0xdf or 0xbf or 0x7f => :uncommitted

  // Abandoned, with one of the commit's bits, or with a second that has flipped since.
  0x7e or 0x7d or 0x7b or 0x7c or 0x7a or 0x79 => :uncommitted

  // Two of the commit's bits, or all three, or those and half of the next mark.
  0xfc or 0xfa or 0xf9 or 0xf8 or 0xf0 or 0xe8 => :committed

  0xe0                                         => :applied
  0xc0                                         => :half_retired
  0xa0                                         => :half_retired_2
  0x80                                         => :retired
  else                                         => none
}

// A torn commit is one flipped bit away from meaning the opposite. This is what startup writes over
// a group's status, so that its decision lasts.
pub fn settled(byte: u8, is_committed: Bool) -> u8 {
  if is_committed { return byte & Status.committed.byte }
  has_begun_commit = (~byte & ~Status.committed.byte) != 0
  if has_begun_commit { byte & ~abandoned_bit } else { byte }
}

// Whether this is a commit that got as far as one bit, and has had one of the later marks' bits
// flip.
pub fn is_flipped_torn_commit(byte: u8) -> Bool {
  commit_bits = ~Status.committed.byte
  (~byte & commit_bits).count_ones() == 1
    and (~byte & ~commit_bits & ~abandoned_bit).count_ones() == 1
}

table number_of(kind: Kind) -> u32 {
  :removal          => 0
  :flag             => 1
  :int              => 2
  :float            => 3
  :text             => 4
  :bytes            => 5
  :range_removal(_) => 6
}

table kind_of(number: u8, last: u16) -> Kind? {
  0 | _ => :removal
  1 | _ => :flag
  2 | _ => :int
  3 | _ => :float
  4 | _ => :text
  5 | _ => :bytes
  6 | _ => :range_removal(last)
  _ | _ => none
}

// With these rotations, damage to one byte or to three bits of a header never passes for one flip.
fn digest(label: u32) -> u16 {
  u16.wrap(label ^ label.rotate_right(13) ^ label.rotate_right(24))
}

// With these, the same damage never makes one range pass for another with a flipped bit.
fn range_digest(first: u16, last: u16) -> ValueSize {
  keys = u32(first) | u32(last) << 16
  Int((keys ^ keys.rotate_right(12) ^ keys.rotate_right(20)) & 0xfff)
}

// It isn't 0, so that a header of zeros doesn't pass.
const intact_syndrome: u8 = 0x55

// The CRC-8 of a header's fields, by x^8 + x^2 + x + 1, XOR its last byte. Each step folds the high
// bits into the low ones.
fn syndrome(word: u64) -> u8 {
  a = (word >> 32) & 0xff_ffff
  b = (word & 0xffff_ff00) ^ a << 4 ^ a << 2 ^ a << 1
  c = (b & 0xffff) ^ (b >> 16) << 4 ^ (b >> 16) << 2 ^ b >> 16
  d = (c & 0xff) ^ (c >> 8) << 2 ^ (c >> 8) << 1 ^ c >> 8
  u8.wrap(d ^ (d >> 8) << 2 ^ (d >> 8) << 1 ^ d >> 8 ^ word >> 56)
}

// A search works this out for every record, and it's much quicker to look each byte's share up.
fn quick_syndrome(word: u64) -> u8 {
  claim result == syndrome(word)

  var sum = u8(word >> 56)
  for position in 1..7 {
    invariant sum == syndrome(word & (0xff00_0000_0000_0000 | ((u64(1) << (8 * position)) - 1)))

    byte = u8.wrap(word >> (8 * position))
    sum ^= shares[position - 1].of_byte[byte]
  }

  sum
}

// The syndrome of each byte, at one position in a word that's otherwise 0.
type Shares { position: Int, of_byte: List<u8> } where 1 <= position < 7, of_byte.size == 256
  claim every byte in 0..256 { @of_byte[byte] == syndrome(u64(byte) << (8 * @position)) }

fn Shares.at(position: Int) -> Shares {
  Shares { position, of_byte: List.filled_by(256, byte => syndrome(u64(byte) << (8 * position))) }
}

const shares: List<Shares> = List.filled_by(6, n => Shares.at(n + 1))

const crc16 = crc.Crc.of(0x8408)  // The catalog calls it CRC-16/MCRF4XX.

const empty_checksum: u16 = 0xffff

pub fn checksum(value: [u8]) -> u16 { extend_checksum(empty_checksum, value) }

// For a value that's read in pieces.
pub fn extend_checksum(so_far: u16, piece: [u8]) -> u16 {
  u16.wrap(crc16.update_raw(so_far, piece))
}

// A header is read back as it was written.
pub proof fn header_round_trips(header: Header) {
  claim Header.decode(header.encode()) == header

  encoded_header_passes(header)
}

// Damage to any one byte of a header, after its status, is noticed.
pub proof fn damaged_byte_is_noticed(header: Header, position: Int, flips: u8) {
  require 1 <= position < header_size, flips != 0

  claim Header.decode(header.encode() ^ u64(flips) << (8 * position)) is none

  encoded_header_passes(header)
  damage_is_noticed(header.encode(), u64(flips) << (8 * position))
}

// So are any two flipped bits there. A header with one is then a bit away from no other header.
pub proof fn two_flipped_bits_are_noticed(header: Header, first: Int, second: Int) {
  require 8 <= first < second < 64

  claim Header.decode(header.encode() ^ (u64(1) << first ^ u64(1) << second)) is none

  encoded_header_passes(header)
  damage_is_noticed(header.encode(), u64(1) << first ^ u64(1) << second)
}

proof fn damage_is_noticed(word: u64, damage: u64) {
  require syndrome(word) == intact_syndrome, syndrome(damage) != 0

  claim Header.decode(word ^ damage) is none

  syndromes_add(word, damage)
  prove syndrome(word ^ damage) != intact_syndrome
}

proof fn encoded_header_passes(header: Header) {
  claim syndrome(header.encode()) == intact_syndrome
}

proof fn syndromes_add(word: u64, damage: u64) {
  claim syndrome(word ^ damage) == syndrome(word) ^ syndrome(damage) by bits
}

// One flipped bit can't turn a live value into a retired one, or the other way, or hide either from
// readers, along with the records behind it.
pub proof fn flipped_status_bit_misleads_nobody(status: Status, bit: Int) {
  require status is :applied | :retired, 0 <= bit < 8

  claim status_of(status.byte ^ u8(1) << bit) is not some(:applied | :retired | :uncommitted)
}

// Nor can it commit a group that may be torn, hide one that has begun to retire values, or make
// that one look finished.
pub proof fn flipped_bit_keeps_group_stage(bit: Int) {
  require 0 <= bit < 8

  claim status_of(Status.uncommitted.byte ^ u8(1) << bit) is none | some(:uncommitted)
  claim status_of(Status.committed.byte ^ u8(1) << bit) is none | some(:committed)
}

// Settling a group only clears bits, and doesn't change what its status means, even if it's torn.
pub proof fn settling_keeps_group_stage(byte: u8, done: u8) {
  require status_of(byte) is some(:uncommitted | :committed)

  spec written = settled(byte, status_of(byte) is some(:committed))

  claim (written & ~byte) == 0
  claim status_of(byte & (written | ~done)) == status_of(byte)
}

// However a commit was torn, one flipped bit can't reverse it once it's been settled.
pub proof fn settled_commit_lasts(done: u8, bit: Int) {
  require 0 <= bit < 8

  spec byte = Status.committed.byte | ~done
  spec flipped = status_of(settled(byte, status_of(byte) is some(:committed)) ^ u8(1) << bit)

  claim flipped is none or flipped == status_of(byte)
}

// What a cut can leave of a status that's being overwritten, where `done` has the bits it reached.
spec fn torn(from: Status, to: Status, done: u8) -> Status? {
  status_of(from.byte & (to.byte | ~done))
}

// A mark that's cut short never looks like damage. The commit and the last mark either happen or
// don't, and a record that was being retired can be retired again.
pub proof fn torn_mark_is_readable(retiring: Status, done: u8) {
  require retiring is :applied | :half_retired | :half_retired_2

  claim torn(:uncommitted, :committed, done) is some(:uncommitted | :committed)
  claim torn(:committed, :applied, done) is some(:committed | :applied)
  claim torn(retiring, :retired, done)
    is some(:applied | :half_retired | :half_retired_2 | :retired)
}
