// Finds a setting's live record.

part of log

// Returns a setting's live record. If that takes a search, it also looks for the keys of the
// changes that are coming, so that a group doesn't need a pass over the chip for each change.
pub fn Log.find(edit self, key: u16, coming: [Change] = []) -> Record? fails Unusable | ChipFailed {
  claim if succeeds and result is some(found) {
    found.header.key == key
      and found.header.status is :applied
      and found.header.kind is not :removal | :range_removal(_)
  }

  claim every image: List<List<u8>> {
    if succeeds and chip_holds(image) and result is some(found) { is_within(found, image) }
  }

  claim if succeeds { not has_met_unapplied_group() }

  if @hints.get(key) is :unknown {
    var wanted = Wanted.new()
    wanted.add(key)
    for change in coming.first_items(hints.slot_count - 1) {
      if @hints.get(change.key()) is :unknown { wanted.add(change.key()) }
    }

    @search(edit wanted)
  }

  :at(sector, offset) = @hints.get(key) else return none
  var records = Scan { sector, offset, end: @ring.geometry.sector_size }
  found = records.next() else fail Unusable.damaged
  if found.header.key != key or not found.is_live() { fail Unusable.damaged }
  found
}

// Leaves a hint for each key that's wanted.
fn Log.search(edit self, edit wanted: Wanted) fails Unusable | ChipFailed {
  // The settings that change most are in the newest sectors.
  for age in 0..@ring.used {
    for found in @records(age) {
      found.check_group_applied()
      if not wanted.has(found.header.key) or not found.is_live() { continue }
      @hints.note_at(found.header.key, found.sector, found.offset)
      wanted.cross_off(found.header.key)
      if wanted.is_empty() { return }
    }
  }

  @hints.note_all_absent(wanted)
}
