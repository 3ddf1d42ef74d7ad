// Ways to damage a chip, and the kinds of damage that README.md says can't be noticed.

import flashsettings { Settings, Unreadable, Unusable }
import random
import flashsettings/flash { Flash }
import flashsettings/simulated { Chip }
import ./calls { load }
import ./chips { chip_after, max_group_size, sector_size }
import ./model { Contents, keys }

pub fn fill(edit chip: Chip, start: Size, end: Size, byte: u8) {
  for address in start..end { chip.flip_bits(address, chip.bytes[address] ^ byte) }
}

pub fn flip_low_bits(edit chip: Chip, addresses: [Int]) {
  for address in addresses { chip.flip_bits(address, 0x01) }
}

// Half of the flips are in a sector's header, or the first record's.
pub fn flip_one_bit(edit chip: Chip, edit rng: random.Rng) {
  offset = rng.below(if rng.chance(0.5) { 32 } else { sector_size })
  chip.flip_bits(rng.below(chip.erase_counts.size) * sector_size + offset, u8(1) << rng.below(8))
}

// Spoils some bytes of one sector.
pub fn damage_sector(edit chip: Chip, sector: Int, edit rng: random.Rng) {
  base = sector * sector_size
  start = if rng.chance(0.3) { 0 } else { rng.below(sector_size) }
  end = min(sector_size, start + [1, 2, 8, 30, sector_size][rng.below(5)])
  way = rng.below(4)
  for address in base + start..base + end {
    chip.flip_bits(address, match way {
      0 => chip.bytes[address]
      1 => ~chip.bytes[address]
      2 => u8.wrap(rng.next())
      else => if rng.chance(3.0 / F64(end - start)) { u8(1) << rng.below(8) } else { 0 }
    })
  }
}

// Gives a record another status, or a header that passes its check and has any size that fits.
pub fn garble_record(edit chip: Chip, sector: Int, edit rng: random.Rng) {
  addresses = record_addresses(chip, sector)
  at = addresses[rng.below(addresses.size)]
  room = (sector + 1) * sector_size - at - 8
  if room < 0 { return }
  if rng.chance(0.5) {
    status = if rng.chance(0.3) { 0xe0 } else { u8.wrap(rng.next()) & (0xe0 | 1 << rng.below(8)) }
    chip.flip_bits(at, chip.bytes[at] ^ status)
    return
  }

  var header = rng.bytes(8)
  header.store_le16(1, keys[rng.below(keys.size)])
  header.store_le16(3, 0x5000 | u16(rng.below(room + 1)))  // The 5 says that it holds bytes.
  header[7] = check_of(header[1..7])
  for i in 1..8 { chip.flip_bits(at + i, chip.bytes[at + i] ^ header[i]) }
}

// The last byte of a record's header.
fn check_of(fields: [u8]) -> u8 {
  var crc: u8 = 0
  for byte in fields.reversed() {
    crc ^= byte
    for _ in 0..8 {
      crc = crc <<% 1 ^ if crc >= 0x80 { 0x07 } else { 0 }
    }
  }

  crc ^ 0x55
}

test "a garbled header is given the check that a true one has" {
  chip = chip_after([(1, 2)])
  expect check_of(chip.bytes[25..31]) == chip.bytes[31]
}

// The address of each record that counts in a sector, and last the one where they end.
fn record_addresses(chip: Chip, sector: Int) -> List<Int> {
  var at = sector * sector_size + 24
  var addresses: List<Int> = [at]
  while at + 8 <= (sector + 1) * sector_size and (chip.bytes[at] & 0x07).count_ones() < 2 {
    is_range_removal = (chip.bytes[at + 4] >> 4) == 6
    at += 8 + if is_range_removal { 0 } else { Int(chip.bytes.load_le16(at + 3) & 0xfff) }
    addresses.push(at)
  }

  addresses
}

// Whether startup reports damage, or else finds one of these outcomes, apart from a single value
// that it reports as damaged.
pub fn starts_up_with_one_of(edit chip: Chip, outcomes: [Contents]) -> Bool {
  with Flash = edit chip {
    var settings = Settings.open(max_group_size) catch Unusable(problem) {
      return problem is :damaged or (problem is :unformatted and outcomes.has(Map()))
    }

    var possible = copy outcomes, damaged_values = 0
    for key in keys {
      found = load(edit settings, key) catch Unreadable.damaged_value {
        damaged_values += 1
        continue
      }

      possible.retain(contents => contents.get(key) == found)
    }

    damaged_values <= 1 and not possible.is_empty()
  }
}

// These are README.md's limits.
pub type Disguise =
  | ends_records   // A record's status now looks as if its commit had been cut short.
  | splits_group   // The same, inside a group that's committed and hasn't been applied.
  | revives_group  // The status of a group that never counted now looks like a true record's.

// Apart from one flipped bit in each header, the damage has to begin with the disguise.
pub fn disguise_of(healthy: Chip, damaged: Chip, sector: Int) -> Disguise? {
  base = sector * sector_size
  var flips = flips_between(healthy, damaged, base + 1, base + 24), is_in_group = false
  for at in record_addresses(healthy, sector) {
    if flips > 1 or at + 8 > base + sector_size { break }
    flips = flips_between(healthy, damaged, at + 1, at + 8)
    if (healthy.bytes[at] & 0x07).count_ones() >= 2 {
      is_written = healthy.bytes.load_le64(at) != u64.max_value()
      if is_written and flips <= 1 and (damaged.bytes[at] & 0x07).count_ones() < 2 {
        return :revives_group
      }
    } else if damaged.bytes[at] != healthy.bytes[at]
        and (damaged.bytes[at] & 0x7f).count_ones() >= 5 {
      return if is_in_group { :splits_group } else { :ends_records }
    }

    if (healthy.bytes[at] & 0x18) != 0 { is_in_group = true }
  }

  none
}

// With the newest sectors lost too, this can look just like the chip before they were started.
pub fn undoes_marks(healthy: Chip, damaged: Chip, sector: Int) -> Bool {
  base = sector * sector_size
  (damaged.bytes[base] & ~healthy.bytes[base]).count_ones() >= 2
    and flips_between(healthy, damaged, base + 1, base + 24) <= 1
}

// This is README.md's limit. A status has taken on another's value, and brought back a group that
// never counted, or a value whose replacement other damage may be hiding.
pub fn may_overfill(healthy: Chip, damaged: Chip, sector: Int, has_other_damage: Bool) -> Bool {
  addresses = record_addresses(healthy, sector).filter(at => at + 8 <= (sector + 1) * sector_size)
  addresses.any(at => match (healthy.bytes[at], damaged.bytes[at]) {
    (0x80, 0xe0) => has_other_damage
    (before, 0xe0 | 0x80) => (before & 0x07).count_ones() >= 2
    else => false
  })
}

fn flips_between(healthy: Chip, damaged: Chip, start: Int, end: Int) -> Int {
  List
    .filled_by(end - start, n => healthy.bytes[start + n] ^ damaged.bytes[start + n])
    .sum(bits => Int(bits.count_ones()))
}
