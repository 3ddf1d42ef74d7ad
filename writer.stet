// Writes consecutive bytes through a small buffer, since each write to a chip has a fixed cost.

import ./flash { ChipFailed, Flash, erased }
import ./terms { has_write_failed, written_size }

// The size of each buffer that the chip's bytes pass through.
pub const buffer_size = 32

// `start` is where the buffer's first byte belongs.
pub unique type Writer {
  pub readonly sector: Size,
  pub readonly start: Size,
  buffer: [u8; buffer_size],
  pub readonly filled: Size,
} where filled < buffer_size

pub fn Writer.new(sector: Size, offset: Size) -> Writer {
  Writer { sector, start: offset, buffer: [erased; buffer_size], filled: 0 }
}

// Where the next byte goes.
pub fn Writer.offset(self) -> Size { @start + @filled }

// The bytes that have been added, and not written yet.
pub spec fn Writer.pending(self) -> [u8] { @buffer[..@filled] }

pub fn Writer.add(edit self, bytes: [u8]) fails ChipFailed {
  spec all = (old self).pending() + bytes

  // The bytes reach the chip in order, each at its own place, and none is dropped.
  claim before Flash.program(sector, offset, sent) {
    sector == old @sector
      and offset == old @start + written_size()
      and sent.size > 0
      and appears_at(all, sent, written_size())
  }

  claim if succeeds {
    @start == old @start + written_size()
      and written_size() + @filled == all.size
      and @pending() == all[written_size()..]
  }

  claim if succeeds { not has_write_failed() }

  var rest = bytes
  while not rest.is_empty() {
    invariant rest.size <= bytes.size and rest == bytes[bytes.size - rest.size..]
    invariant @start == old @start + written_size()
      and written_size() + @filled + rest.size == all.size
    invariant appears_at(all, @pending(), written_size())

    size = min(rest.size, buffer_size - @filled)
    @buffer[@filled..@filled + size].copy_from(rest[..size])
    @advance(size)
    rest = rest[size..]
  }
}

// Adds bytes from elsewhere on the chip.
pub fn Writer.add_from_flash(edit self, sector: Size, offset: Size, size: Size) fails ChipFailed {
  claim before Flash.program(to_sector, to_offset, _) {
    to_sector == old @sector and to_offset >= old @start
  }

  claim if succeeds {
    @start >= old @start and @start + @filled == old @start + old @filled + size
  }

  claim if succeeds { not has_write_failed() }

  var done = 0
  while done < size {
    piece = min(size - done, buffer_size - @filled)
    Flash.read(sector, offset + done, edit @buffer[@filled..@filled + piece])
    @advance(piece)
    done += piece
  }
}

// Writes what's left in the buffer, and returns the offset after it.
pub fn Writer.finish(take self) -> Size fails ChipFailed {
  claim before Flash.program(sector, offset, sent) {
    sector == @sector
      and offset == @start + written_size()
      and sent.size > 0
      and appears_at(@pending(), sent, written_size())
  }

  claim if succeeds { written_size() == @filled and result == @start + @filled }
  claim if succeeds { not has_write_failed() }

  if @filled > 0 { Flash.program(@sector, @start, @buffer[..@filled]) }
  @offset()
}

fn Writer.advance(edit self, size: Size) fails ChipFailed {
  require @filled + size <= buffer_size

  if @filled + size < buffer_size {
    @filled += size
  } else {
    Flash.program(@sector, @start, @buffer)
    @start += buffer_size
    @filled = 0
  }
}
