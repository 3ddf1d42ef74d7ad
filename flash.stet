// What the settings need from a flash chip. Firmware provides this port with its own driver.

pub module

// The upper limits are those of the fields in a sector's header. The lower ones leave a sector to
// move values into, and room for a value beside the header.
pub type SectorCount = Int where 2 <= it <= 0xffff
pub type SectorSize = Int where 128 <= it <= 0xffff_ffff

pub data Geometry { sector_count: SectorCount, sector_size: SectorSize }

// What every byte of a sector holds after an erase.
pub const erased: u8 = 0xff

// The chip didn't finish an operation. A write or an erase may have been partly done. A save also
// fails with this if the chip's bytes change under it.
pub data ChipFailed {}

pub ChipFailed is Shown {
  fn text(self) -> Text { "the flash chip didn't finish an operation" }
}

// The sectors that are set aside for settings, numbered from 0. No call crosses the end of one.
pub port Flash {
  geometry() readonly -> Geometry
  read(sector: Size, offset: Size, edit into: [u8]) fails ChipFailed

  // Clears each bit that's 0 in `bytes`, and returns once that would survive a power cut. A driver
  // has to split a write that crosses one of its chip's pages.
  program(sector: Size, offset: Size, bytes: [u8]) fails ChipFailed

  // Sets every bit of a sector.
  erase(sector: Size) fails ChipFailed
}
