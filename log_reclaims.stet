// Makes room in the head, by moving live records out of the oldest sector.

part of log

// Reclaims sectors until the head has room. Within the limits, one round is always enough, unless
// the chip has changed under us so that more is live than was counted.
pub fn Log.make_room(edit self, size: Size) fails Unusable | ChipFailed {
  claim if succeeds { not has_write_failed() }
  claim @ring.geometry == old @ring.geometry
  claim if succeeds { @room() >= size }
  claim Log.turn.calls.size < @ring.geometry.sector_count
  claim if fails Unusable and Log.turn never failed {
    moved_size()
      > (@ring.geometry.sector_count - 1) * (@ring.geometry.sector_size - ring.header_size - size)
  }

  if @room() >= size and @is_blank_ahead(size) { return }
  for turns in 0..@ring.geometry.sector_count - 1 {
    invariant Log.turn.calls.size == turns and Log.turn never failed
    invariant @ring.geometry == old @ring.geometry  // Without this, the proof takes a long search.
    invariant moved_size() >= turns * (@ring.geometry.sector_size - ring.header_size - size + 1)

    _ = @turn()
    if @room() >= size { return }
  }

  fail Unusable.damaged
}

// Startup found the rest of the head blank, but that may have been long ago.
fn Log.is_blank_ahead(self, size: Size) -> Bool fails ChipFailed {
  ahead = Scan { sector: @ring.head, offset: @end, end: @end + size }
  ahead.is_rest_blank()
}

// Starts a new head, and moves the oldest sector's live records there if no other would be spare.
// They always fit, since they came from a sector of the same size. Returns their size.
fn Log.turn(edit self) -> Int fails Unusable | ChipFailed {
  claim if succeeds { not has_write_failed() }
  claim @ring.geometry == old @ring.geometry
  claim if succeeds { @end == ring.header_size + result }

  // The sector that's being emptied keeps its records, until a later turn erases it. Values go only
  // to the spare, after its erase, and behind the place for its header.
  claim before Flash.program(sector, offset, bytes) {
    if sector == old @ring.head or sector == (old @ring).due_for_reclaim() {
      offset == 0 and bytes.size == 1
    } else {
      sector == (old @ring).spare()
        and Flash.erase(sector) returned _
        and (offset >= ring.header_size or Writer.finish returned _)
    }
  }

  // The header is written last, when that sector has been read to its end and all that's live in it
  // has been copied.
  claim before Ring.write_header {
    Writer.finish returned _
      and has_copied_live_records()
      and ((old @ring).due_for_reclaim() is none or last Scan.next returned none)
  }

  claim before Scan.next(records) {
    records.sector == (old @ring).due_for_reclaim()
      and (Scan.next called or records.offset == ring.header_size)
      and records.end
        == if records.sector == old @ring.head { old @end } else { old @ring.geometry.sector_size }
  }

  // Nothing else is copied.
  claim before Writer.add_from_flash(_, sector, offset, _) {
    Writer.finish never called
      and last Scan.next returned some(found)
      and found.header.status is :applied
      and found.header.kind is not :removal | :range_removal(_)
      and sector == found.sector
      and offset == found.offset
  }

  @ring.start_turn()
  var moved = Writer.new(@ring.spare(), ring.header_size)
  if @ring.due_for_reclaim() is not none {
    {
      for found in @records(@ring.used - 1) {
        if not found.is_live() { continue }
        key = found.header.key
        if @hints.get(key) is not :unknown { @hints.note_at(key, @ring.spare(), moved.offset()) }
        moved.add_from_flash(found.sector, found.offset, found.header.span())
      }
    } catch Unusable(problem) {
      @ring.vouch()
      fail problem
    }
  }

  end = moved.finish()
  @ring.finish_turn()
  @end = end
  end - ring.header_size
}
