# Reviews

## 2027-01-07, at 4af6ee7
I read the code, and called it from programs that aren't committed. There are five bugs. Each needs
damage to the chip, and I found none with power cuts alone.

I ran 60,000 random histories of 150 saves against a Map, on 2 to 6 sectors of 128 to 777 bytes.
Each had groups, ranges, keys that share a slot, power cuts, failed reads, cut repairs, and one bit
that flipped while a `Settings` was in use. None went wrong. I also tried worse damage, both before
a startup and between saves, a million garbled headers, a change of geometry, and the cost of a
repair on chips of up to 1 MiB.

Below, values are integers that are saved one at a time, on a newly formatted chip with the default
`max_group_size`. `start_up` is the one in README.md.

### Bugs, worst first
**1. If a save meets the damage before a restart does, a repair wipes the healthy sectors too.**
- Input: On four sectors of 256 bytes, save 0 as each of 1 to 15, and each of 1 to 10 as its own
  number. All 11 settings are now in the second sector. Set addresses 0 to 31 to zero. Through the
  same `Settings`, save 0 as 16, 17 and so on, until the save of 33 fails as `:damaged`. Then call
  `repair(allow_loss: true)`.
- Right answer: 0 is 32, and 1 to 10 are kept. The damage is within one sector and the power never
  failed, so README.md promises "each setting in another sector". The same repair keeps all 11 if
  it's called before those saves. NOTES.md excuses a move that was interrupted, but only the damage
  stopped this one, and that's how a device that's left running would find it.
- What it did: It succeeded, with no setting left. Flipping bit 0 at addresses 5, 6 and 25 does the
  same, and so do sectors of 4,096 bytes.

**2. Two flipped bits make a used chip pass for a new one, and `start_up` erases it in silence.**
- Input: On four sectors of 4,096 bytes, save each of 1 to 24 as its own number. Flip bit 0 at
  addresses 5 and 25, and call `start_up`.
- Right answer: `open` fails as `:damaged`, and `repair` keeps the settings or asks for consent.
  NOTES.md says that a chip with no whole sector header is `:damaged` if it holds a whole record,
  and this one holds 23. README.md says that only a chip that's never been used is formatted. With
  the second flip at 41, all 24 are kept.
- What it did: `open` and `repair` failed as `:unformatted`, even with `allow_loss`. `start_up`
  formatted the chip, and gave no warning. Setting addresses 20 to 27 to zero does the same. The
  chip hasn't filled its first sector, as on a device that has little more than its calibration.

**3. A garbled header can stop the device from ever starting.**
- Input: Save the same 24. Flip the bits 0x1c at address 395 and 0x04 at 396, in the last record's
  header. Call `start_up`.
- Right answer: The chip is reported as `:damaged`, and `allow_loss` keeps 1 to 23. Or else it opens
  with one damaged value, which "Limits" says nearly always happens when a header passes its check.
- What it did: `open`, `repair` and `repair(allow_loss: true)` were all refused as
  `:bad_max_group_size`, though the size is the one that it was formatted with. So `start_up` fails
  on every boot, until the firmware is changed. Of a million random headers with their status left
  alone, 1,308 weren't reported as damage, and 840 of those ended this way.

**4. A save through a `Settings` from before a format can succeed and be lost.**
- Input: On four sectors of 256 bytes, save 1, 2 and 3, and keep that `Settings`. Flip bit 0 at
  address 5. Format the chip, and save 1 as 2 through the new one. Save 9 as 9 through the earlier
  one, and restart. That's the order of calls in case 7 of "Remove a range of keys", with one flip.
- Right answer: The save fails as `:reformatted`, and writes nothing. README.md says that such a
  save "is never lost", and so does rule 8.
- What it did: It succeeded, and 9 read back as 9. After the restart, 9 wasn't set. Case 7 itself,
  with that flip before the format, has `remove_range(0, 9)` return 1 and remove the new setting.

**5. Two power cuts and one flipped bit can lose every setting, with no error.**
- Input: On `Chip.new(2, 128, seed: 75)`, save 1 as 1, and 0 as each of 1 to 73. Open it and save 0
  as -1, with `cut_power_after(3, :first_bytes)`. Do that again with
  `cut_power_after(0, :last_bytes)`. The chip now opens with 0 as 73 and 1 as 1. Flip bit 7 at
  address 23, and call `open` or `repair`.
- Right answer: Both settings are there, or `open` reports damage, by rule 2. README.md says that
  one flipped bit loses nothing, even after an interrupted move, and that damage which can't be
  noticed takes more than one.
- What it did: Both calls succeeded, and neither setting was set. This is by far the least likely of
  the five, since the first cut has to leave a sector's header one bit short, and that bit to flip.

### Gaps for the owner to decide
README.md or NOTES.md allows each of these, or comes close to it. I tried them all.
- **Should a factory reset leave the user's password on the chip?** After `remove_range(100, 65535)`
  its text is still in the flash, until that sector is erased. Only NOTES.md says so, and the
  example in README.md resets a network password this way.
- **Should two flipped bits in the only sector header cost every setting?** With the 24 above, flip
  bits 0 and 1 at address 5. All 24 records are whole, but `allow_loss` keeps none. It does warn.
- **Should a running device notice a sector that's gone blank?** On four sectors of 256 bytes, save
  1 to 3, and 0 twenty times. Set the first sector to 0xff. A restart now reports damage. But after
  40 more saves of 0, which all succeed, 1 to 3 are gone and no restart reports anything.
- **Is it enough for one status byte to decide?** With the 24 above, setting address 40 to 0xff
  loses 23 of them, with no error. After saving 1 to 3 and `remove_range(2, 3)`, flipping the bits
  0x60 at address 40 brings 2 back, also with no error.
- **May `start_up` format a chip of another geometry?** Format four sectors of 4,096 bytes twice,
  and save a setting. Read as two sectors of 8,192, it's `:unformatted` and not `:wrong_geometry`.
- **How long may a repair take?** Four sectors of 128 KiB took 77 million reads, after 6,000
  settings were each saved twice, with a counter saved after each. 256 sectors of 4,096 bytes took
  32 million with 2,000 settings. At 10 µs a read, that's 13 and 5 minutes of startup. README.md
  gives figures only for four sectors of 4,096 bytes.

## 2027-01-07, at c04f3f3
The code is as the review above found it, so I looked elsewhere: at formats mixed with damage, at
pairs of flipped bits, and at what damage costs `open`. There are five more bugs, numbered on from
those. Each needs damage to the chip, and the inputs are written as they are above.

I ran random histories of 120 steps against a model, with saves, ranges, formats, restarts through
`start_up` and changes of `max_group_size`. The power was cut in any of them, in nine ways, such as
an erase that has barely begun or a write that's nearly done. With no damage, none of 140,000 went
wrong. With flipped headers, statuses and blank flash, each erased before the next, only one of
400,000 did, which is bug 10. Others had flipped values, zeroed bytes or garbled sector headers. I
also flipped 12 million pairs of bits on 160 small chips. That found bug 8, and otherwise only bug 2
and what "Limits" says of a status. The example in README.md works from another package.

### Bugs, worst first
**6. After a cut format, a damaged header brings back the erased settings, with no error.**
- Input: On four sectors of 4,096 bytes, save 1, 2 and 3 as their own numbers. Format the chip with
  `cut_power_after(3, :nothing)`. `start_up` now finds no settings. Save 9 as 9, and 1 as each of
  101 to 200, restarting between those. Flip bit 0 at addresses 4,101 and 4,102, and call
  `start_up`.
- Right answer: `open` fails as `:damaged`, as it does if the format wasn't cut, and 2 and 3 stay
  gone. NOTES.md says that a damaged header makes `open` fail, and rule 9 that a value that I
  removed never comes back. "Limits" excuses losing the newest sectors along with their marks in
  older ones, but here only one sector is damaged.
- What it did: `open` and `start_up` succeeded, with 1, 2 and 3 as their own numbers and 9 not set.
  So the previous owner's settings replace the new owner's, 100 restarts after the format. A cut
  after 4, 5 or 6 operations does the same. With only one of the flips, the repair is right.

**7. If the format of a chip with one flipped bit is cut, some of the old settings are left.**
- Input: On `Chip.new(4, 256, seed: 4)`, save 1 to 12 as their own numbers, in groups of two. Flip
  bit 0 at address 5. Format the chip with `cut_power_after(0, :last_bytes)`, and call `start_up`.
- Right answer: All 12 settings or none, as NOTES.md says of a power cut during `format`.
- What it did: It panicked in the simulated chip, with "a write to a sector whose erase was cut
  short". A real chip wouldn't stop it, so I copied the bytes to a new `Chip`. There `start_up` gave
  no warning, 1 and 2 were kept, 3 read as damaged, and 4 to 12 weren't set.
- Also: On four sectors of 256 bytes, save each of 1 to 24 as its own number, flip bit 0 at address
  261, and format with `cut_power_after(1, :nothing)`. `start_up` warns, and keeps just 1 to 14.

**8. Two flipped bits in a replaced value's status can stop a full device from ever starting.**
- Input: On four sectors of 256 bytes, save 1 as 0, and then each of 1 to 32 as its own number. Flip
  the bits 0x60 at address 24, and call `start_up`.
- Right answer: The chip is reported as `:damaged` and can be repaired. Or else it opens, perhaps
  with 1 as 0, which is what "Limits" warns of. README.md says that firmware can always start with
  `repair`, and that it works however full the chip is.
- What it did: `open`, `repair` and `repair(allow_loss: true)` were all refused as `:full`, with the
  `max_group_size` that it was formatted with. So `start_up` fails on every boot. It ends as bug 3
  does, but by another refusal, and no header has to pass its check by chance.

**9. One flipped bit can make `open` take 125 million reads, on a chip with three settings.**
- Input: On four sectors of 128 KiB, for each n from 0 to 23,999, save n under key 1 if it's even
  and key 32 if it's odd, except that 16,380 goes under key 5. Flip bit 3 at address 262,168, and
  call `open`.
- Right answer: Tens of thousands of reads. It takes 31,918 before the flip, and 55,921 after it if
  key 2 is used in place of 32.
- What it did: It found the right values in 124,853,997 reads, which is 21 minutes at 10 µs a read.
  After a power cut near the end, it took them all again, so a watchdog could keep the device from
  starting. Four sectors of 4,096 bytes, filled in the same way, took 130,314 reads and not 1,029.

**10. After two cut formats, one flipped bit brings back the erased settings, with no error.**
- Input: On `Chip.new(2, 256, seed: 2)`, save 1, 2 and 3 as their own numbers. Format it with
  `cut_power_after(2, :everything)`, and again with `cut_power_after(0, :some_bits)`. `start_up` now
  finds no settings. Flip bit 0 at address 261, and call `start_up` again.
- Right answer: Still no settings, by rule 9. README.md says that damage which can't be noticed
  takes more than one flip.
- What it did: It gave no warning, and 1, 2 and 3 were back. This one is very unlikely.

### Gaps for the owner to decide
- **Should a reclaim check what it has written?** The port takes an erase at its word, but a worn
  bit may stay at 0. On four sectors of 256 bytes, I held bit 0 of address 800 at 0, saved 1 as 1,
  and saved 0 as each of 1 to 42. Every save succeeded, but the last moved 1 onto that bit, and it
  has read as damaged since. NOTES.md doesn't list this among what it assumes of a chip.
- **Is a `Settings` from before a repair safe, if there was nothing to mend?** On two sectors of 256
  bytes, save 1 and keep that `Settings`. Call `repair`, save 2 through the new one, and save 3
  through the earlier one. Both succeed, and after a restart 2 isn't set. README.md doesn't support
  using two by turns. But it also says that a save through one from before a repair lasts or fails,
  and firmware can't tell whether its `repair` did any more than `open`.
