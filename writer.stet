// Writes consecutive bytes through a small buffer, since each write to a chip has a fixed cost.

import ./flash { ChipFailed, Flash, erased }

// The size of each buffer that the chip's bytes pass through.
pub const buffer_size = 32

// `start` is where the buffer's first byte belongs.
pub unique type Writer { sector: Size, start: Size, buffer: [u8; buffer_size], filled: Size }
  where filled < buffer_size

pub fn Writer.new(sector: Size, offset: Size) -> Writer {
  Writer { sector, start: offset, buffer: [erased; buffer_size], filled: 0 }
}

// Where the next byte goes.
pub fn Writer.offset(self) -> Size { @start + @filled }

pub fn Writer.add(edit self, bytes: [u8]) fails ChipFailed {
  var rest = bytes
  while not rest.is_empty() {
    size = min(rest.size, buffer_size - @filled)
    @buffer[@filled..@filled + size].copy_from(rest[..size])
    @advance(size)
    rest = rest[size..]
  }
}

// Adds bytes from elsewhere on the chip.
pub fn Writer.add_from_flash(edit self, sector: Size, offset: Size, size: Size) fails ChipFailed {
  var done = 0
  while done < size {
    piece = min(size - done, buffer_size - @filled)
    Flash.read(sector, offset + done, edit @buffer[@filled..@filled + piece])
    @advance(piece)
    done += piece
  }
}

// Writes what's left in the buffer, and returns the offset after it.
pub fn Writer.finish(take self) -> Size fails ChipFailed {
  if @filled > 0 { Flash.program(@sector, @start, @buffer[..@filled]) }
  @offset()
}

fn Writer.advance(edit self, size: Size) fails ChipFailed {
  require @filled + size <= buffer_size

  if @filled + size < buffer_size {
    @filled += size
  } else {
    Flash.program(@sector, @start, @buffer)
    @start += buffer_size
    @filled = 0
  }
}
