# Notes

## Open questions
- Should the chip record its `max_group_size`, for rule 14? Damage that can't be noticed may bring
  back a value that takes a nearly full chip over its capacity. The same bytes could have been saved
  with a smaller size, so today that's refused as `:full`, as README.md's "Limits" says. Recording
  the size needs a new format, and a reclaim whenever the firmware changes it.

## Rules that must always hold
1. I read back what I last saved, with its type, however many restarts and reclaims came between.
2. After a power cut, the group that I was saving is entirely old or entirely new, and nothing else
   has changed. That holds if the power fails again during startup. It also holds if one bit flips,
   unless I'm told of damage, and a flip doesn't change which of the two a startup has found.
3. Saving a value that hasn't changed writes nothing.
4. A save that would leave too little room to reclaim a sector is refused, and writes nothing.
5. The chip never gets stuck: however full it is, and however often the power has failed, I can
   still remove a setting or replace it with one that's no larger.
6. Sectors are erased in turn, so none wears out early. One repair erases none twice.
7. Working memory is small and fixed, whatever the size of the chip or the number of settings. That
   includes the stack, whose limit is in README.md.
8. A save or a removal that succeeded is there after a restart, even if it changed nothing. Through
   a `Settings` from before a format, finished or not, it does that or fails and writes nothing.
   Through one from before a repair, finished or not, it does that or fails and changes no setting.
9. After a repair, a setting has the value that I last saved, reads as damaged, or isn't set. A
   value that I replaced or removed never comes back, and none appears that I didn't save.
10. A repair loses no setting unless I allowed it, even if the power fails during it.
11. Once `remove_range` has succeeded, no key in its range is set until I save it again.
12. `remove_range` never changes a setting outside its range.
13. README.md's `start_up` never formats a chip that holds a whole record, unless I had begun to
    format it or its geometry has changed.
14. With the `max_group_size` that a chip has always had, damage never keeps `start_up` from
    starting.
15. A format that's cut short leaves all of the old settings or none, even if one bit had flipped.
16. No call writes to a sector whose erase was cut short.
17. Once I've stored a setting after a format, no damage within one sector brings back one from
    before it.

A `remove_range` counts as saving one group, in all of these rules. One call is enough, whatever the
range holds, and it writes nothing if no key in the range is set.

Rules 1, 2, 9 to 12, 14 and 16 can't cover the damage that README.md says can't be noticed. Nor can
rules 9 and 16 cover a header that's lost between a cut format and the next save.

There's one exception to rules 3, 4 and 8. After `ChipFailed`, the next call may write the status
bits that `open` would, even if it's then refused.

Rule 8 has others. Until a repair has marked the newest sector, a save through an earlier `Settings`
may land behind worse damage that it can't see, and `allow_loss` may then give it up. And an earlier
`Settings` may miss a format that found no header to read, or a repair that had nothing to mend.

## Other rules
- Firmware doesn't go back to its old sector size or count after a format was cut short.
- The chip is NOR flash that can program any byte, and can clear more of its bits later. An erase
  that succeeds has set every bit.
- A power cut may leave any of a write's bits unwritten, or anything at all in a sector that was
  being erased. A bit then reads the same way each time.
- Room to reclaim a sector means that one sector is kept spare, and that each of the others holds
  back room for the largest group. So a refusal never depends on where earlier values landed.
- If a group changes one key twice, the later change counts.
- Every change counts toward `max_group_size`, even one that writes nothing.
- Saving a value of another type replaces the old one.
- Floats are compared by their bits, so -0.0 is a change from 0.0, and a NaN isn't one from a NaN.
- `open` refuses a `max_group_size` whose capacity is less than the undamaged settings take up.
- A setting doesn't count as undamaged there if its value or its status is damaged, or if it lies
  behind such a record in the last `max_group_size` bytes of its sector's records.
- If only damaged settings exceed the capacity, `allow_loss` gives them up a sector at a time, from
  the oldest, until the rest fit.
- A damaged value that fits the limits spoils only its own setting, until it's saved again or
  removed. A damaged header makes `open` fail until `repair` or `format`. If it's the newest
  sector's, saves fail too.
- If a record's text or bytes are already damaged, a second flipped bit in that record may need
  `allow_loss`.
- `remove_range` reads every record's header, so it reports a damaged one even outside its range.
  If `first` is above `last`, it only checks the chip as an empty group would.
- `repair` refuses a `max_group_size` as `open` does, going by the undamaged settings it would keep.
- A repair keeps nothing if it can't tell which sectors are out of date. That's so if the oldest is
  lost while a power cut has interrupted a move, or if no header is left.
- A repair that's cut short once `open` accepts the chip isn't resumed, and may be reported as an
  interrupted move.
- A chip with no whole sector header is `:damaged` if it holds a whole record at any address, a
  header in an older format, or one with a flipped bit whose move had begun. Otherwise it's
  `:unformatted`. A whole record is one that's committed, and whose header and value pass their
  checks.
- A flipped bit in blank flash loses nothing. A save that would cover it goes to the next sector.
- If a cut format leaves all of the old settings, startup may report an interrupted move. If it
  stopped one bit short of its header, and that bit flips before the next save that writes anything,
  the format takes effect then.
- If a cut format took effect and left an old header, the next save that writes anything first
  erases every sector that isn't in use. That's out of turn, and the one exception to rule 6.
- A flipped bit in the newest sector's status may be reported as an interrupted move.
- A chip has 2 to 65,535 sectors, of at least 128 bytes and less than 4 GiB.
