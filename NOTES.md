# Notes

## Rules that must always hold
In these rules, a save is any of `save`, `remove`, `save_group` and `remove_range`, and each call is
one group. Unnoticeable damage is the kind that README.md's "Limits" says can't be noticed.

1. I read back what I last saved, with its type, however many restarts and reclaims came between.
   That's so even if the save changed nothing. A key that I removed, alone or in a range, isn't set
   until I save it again, and `remove_range` never changes a setting outside its range.
   - Exception: unnoticeable damage.
2. After a power cut, the group that I was saving is entirely old or entirely new, and nothing else
   has changed. That holds if the power fails again during startup. It also holds if one bit flips,
   unless I'm told of damage, and a flip doesn't change which of the two a startup has found.
   - Exception: unnoticeable damage.
3. A save that changes nothing writes nothing. Nor does one that would leave too little room to
   reclaim a sector, which is refused.
   - Exception: after `ChipFailed`, the next call may write the status bits that `open` would.
4. The chip never gets stuck. However full it is, and however often the power has failed, I can
   replace a setting with one that's no larger, remove it, or remove any range in one call.
5. Sectors are erased in turn, so none wears out early. One repair erases none twice.
   - Exception: if a cut format took effect and left an old header, the next save that writes
     anything first erases every sector that isn't in use.
6. Working memory is small and fixed, whatever the size of the chip or the number of settings. That
   includes the stack, whose limit is in README.md.
7. A save through a `Settings` from before a format or a repair, finished or not, either lasts or
   fails. If it fails after a format, it writes nothing, and after a repair, it changes no setting.
   - Exception: after `ChipFailed`, the next call may write the status bits that `open` would.
   - Exception: until a repair has marked the newest sector, the save may land behind worse damage
     that it can't see, and `allow_loss` may then give it up.
   - Exception: it may miss a format that found no header to read, or a repair that had nothing to
     mend.
8. After a repair, a setting has the value that I last saved, reads as damaged, or isn't set. A
   value that I replaced or removed never comes back, and none appears that I didn't save.
   - Exception: unnoticeable damage, or a header that's lost between a cut format and the next save.
9. A repair loses no setting unless I allowed it, even if the power fails during it.
   - Exception: unnoticeable damage.
10. README.md's `start_up` never formats a chip that holds a whole record.
    - Exception: I had begun to format it, or its geometry has changed.
11. With the `max_group_size` that a chip has always had, damage never keeps `start_up` from
    starting.
    - Exception: the two ways in which unnoticeable damage can pass for a wrong size.
12. A format that's cut short leaves all of the old settings or none, even if one bit had flipped.
    Once I've stored a setting after a format, no damage within one sector brings an old one back.
13. No call writes to a sector whose erase was cut short.
    - Exception: unnoticeable damage, or a header that's lost between a cut format and the next
      save.

## Other rules
The chip:
- An erase that succeeds has set every bit. A power cut may leave any of a write's bits unwritten,
  or anything at all in a sector that was being erased. A bit then reads the same way each time.

Saves:
- If a group changes one key twice, the later change counts.
- Every change counts toward `max_group_size`, even one that writes nothing.
- Whether a save is refused never depends on where earlier values landed.
- Saving a value of another type replaces the old one.
- Floats are compared by their bits, so -0.0 is a change from 0.0, and a NaN isn't one from a NaN.
- `remove_range` reports a damaged header even outside its range. If `first` is above `last`, it
  only checks the chip as an empty group would.

Damage:
- A damaged header makes `open` fail until `repair` or `format`. If it's the newest sector's, saves
  fail too.
- A flipped bit in blank flash loses nothing. A save that would cover it goes to the next sector.
- If a record's text or bytes are already damaged, a second flipped bit in that record may need
  `allow_loss`.
- When `open` or `repair` judges a `max_group_size`, a setting counts as damaged if its value or its
  status is, or if it lies behind such a record in the last `max_group_size` bytes of its sector's
  records. If only those exceed the capacity, `allow_loss` gives them up a sector at a time, from
  the oldest, until the rest fit.
- A repair keeps nothing if it can't tell which sectors are out of date. That's so if the oldest is
  lost while a power cut has interrupted a move, or if no header is left.
- A chip with no whole sector header is `:damaged` if it holds a whole record at any address, a
  header in an older format, or one with a flipped bit whose move had begun. Otherwise it's
  `:unformatted`. A whole record is one that's committed, and whose header and value pass their
  checks.

Interrupted work:
- A repair that's cut short once `open` accepts the chip isn't resumed.
- `interrupted_move` may also name a sector after such a repair, after a cut format that left all of
  the old settings, or after a bit has flipped in the newest sector's status.
- If a cut format stopped one bit short of its header, and that bit flips before the next save that
  writes anything, the format takes effect then.
