// A NOR flash chip in memory, whose power can be cut in the middle of a write or an erase. It
// panics if it's used in a way that a real chip would punish silently.

pub module

import random
import ./flash { ChipFailed, Flash, Geometry, erased }

// How much of an interrupted write or erase gets done.
pub type Tear =
  | nothing
  | everything   // It's all done, but the caller never hears so.
  | first_bytes  // The bytes before a random one are done.
  | last_bytes   // The bytes from a random one on are done.
  | some_bits    // Each bit may or may not be done.
  | noise        // An erase leaves random bytes. A write is torn as by `some_bits`.

// The work that a chip has been asked to do.
pub data Usage {
  reads: Int = 0,
  bytes_read: Int = 0,
  programs: Int = 0,
  bytes_programmed: Int = 0,
  erases: Int = 0,
}

type Cut { operations_left: Size, tear: Tear }

pub type Chip {
  layout: Geometry,
  pub readonly bytes: List<u8>,
  pub readonly usage: Usage = Usage {},
  pub readonly erase_counts: List<Int>,
  pub readonly has_power: Bool = true,
  // A sector whose erase was cut short may look blank, but wouldn't hold what's written to it.
  is_half_erased: List<Bool>,
  cut: Cut? = none,
  rng: random.Rng,
}

// Returns a blank chip. The seed decides which bits a power cut spoils.
pub fn Chip.new(
  sector_count: flash.SectorCount,
  sector_size: flash.SectorSize,
  seed: Int = 0,
) -> Chip {
  Chip {
    layout: Geometry { sector_count, sector_size },
    bytes: List.filled(sector_count * sector_size, erased),
    erase_counts: List.filled(sector_count, 0),
    is_half_erased: List.filled(sector_count, false),
    rng: random.new(seed),
  }
}

// Lets this many more writes and erases finish, and cuts the power during the next. From then on,
// every operation fails until `restore_power`.
pub fn Chip.cut_power_after(edit self, operations: Size, tear: Tear = :some_bits) {
  @cut = Cut { operations_left: operations, tear }
}

// Turns the power on, and calls off any cut that hasn't happened yet.
pub fn Chip.restore_power(edit self) {
  @has_power = true
  @cut = none
}

// Flips the bits of `mask` in one of `bytes`, as age or wear might.
pub fn Chip.flip_bits(edit self, address: Size, mask: u8) {
  require address < @bytes.size

  @bytes[address] ^= mask
}

pub Chip is Flash {
  fn geometry(self) -> Geometry { @layout }

  fn read(edit self, sector: Size, offset: Size, edit into: [u8]) fails ChipFailed {
    start = @address_of(sector, offset, into.size)
    if not @has_power { fail ChipFailed {} }
    @usage.reads += 1
    @usage.bytes_read += into.size
    into.copy_from(@bytes[start..start + into.size])
  }

  fn program(edit self, sector: Size, offset: Size, bytes: [u8]) fails ChipFailed {
    start = @address_of(sector, offset, bytes.size)
    if not @has_power { fail ChipFailed {} }
    if @is_half_erased[sector] { panic("a write to a sector whose erase was cut short") }
    for i, byte in bytes {
      if (byte & ~@bytes[start + i]) != 0 { panic("a write that needs a cleared bit to be set") }
    }

    @usage.programs += 1
    @usage.bytes_programmed += bytes.size
    if @next_tear() is some(tear) {
      split = @rng.below(bytes.size + 1)
      for i, byte in bytes {
        @bytes[start + i] &= byte | ~done_bits(tear, i < split, edit @rng)
      }

      fail ChipFailed {}
    }

    @bytes[start..start + bytes.size].copy_from(bytes)
  }

  fn erase(edit self, sector: Size) fails ChipFailed {
    size = @layout.sector_size
    start = @address_of(sector, 0, size)
    if not @has_power { fail ChipFailed {} }
    @usage.erases += 1
    @erase_counts[sector] += 1
    if @next_tear() is some(tear) {
      @is_half_erased[sector] = true
      split = @rng.below(size + 1)
      for i in 0..size {
        kept: u8 = if tear is :noise { 0 } else { @bytes[start + i] }
        @bytes[start + i] = kept | done_bits(tear, i < split, edit @rng)
      }

      fail ChipFailed {}
    }

    @is_half_erased[sector] = false
    @bytes[start..start + size].fill(erased)
  }
}

fn Chip.address_of(self, sector: Size, offset: Size, size: Size) -> Size {
  if sector >= @layout.sector_count or offset + size > @layout.sector_size {
    panic("an access outside a sector")
  }

  sector * @layout.sector_size + offset
}

// Counts a write or an erase. If the power fails during this one, returns how it's torn.
fn Chip.next_tear(edit self) -> Tear? {
  cut = try @cut
  if cut.operations_left > 0 {
    @cut = Cut { ..cut, operations_left: cut.operations_left - 1 }
    return none
  }

  @has_power = false
  cut.tear
}

// The bits of one byte that an interrupted operation reached.
fn done_bits(tear: Tear, is_before_split: Bool, edit rng: random.Rng) -> u8 {
  match tear {
    :nothing => 0
    :everything => 0xff
    :first_bytes => if is_before_split { 0xff } else { 0 }
    :last_bytes => if is_before_split { 0 } else { 0xff }
    :some_bits | :noise => u8.wrap(rng.next())
  }
}
