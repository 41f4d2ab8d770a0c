# Reviews

## 2027-01-08, of 0ab80f6
I called the package from a program that had added it. These went right:
- 20,000 random runs of 60 starts each, beside a plain map, on chips of many shapes. They had two open
  stores, batches, trials, fallbacks and power cuts. None lost a record or wrote on a refusal. None of
  their 1.3 million scrubs left an earlier name on the chip, or work for a second scrub.
- 500,000 records with regular ids and odd names (Arabic, empty, `/`, `A/`, NUL), through a trial, a
  scrub and a fallback, and the benchmark with 8,000,000.

I also tried bad bits in unused flash, a wrong `Geometry`, and the limits that README.md gives.

Each case begins with README.md's chip, and release 1 provisioned and started. To "start a trial" is
to `install` README.md's release 2, `boot` and `open` it.

### Bug 1: one bad bit in a blank sector loses records and brings back removed ones, with no error
1. Start a trial. Put 101 as NAIR, ARJUN, 18, and do that 100 times. Apply a batch that puts 201 to
   400, each as OKAFOR, EMEKA, 25. Remove 101. Call `reject` and `boot`.
2. In release 1, remove 201 to 400. Start a trial again, and put 101 as DIAZ, ANA, 9.
3. Call `flip_bit(161 * 4096)`. That's the first byte of the blank sector after the trial's log.
4. Open release 2. Then call `reject` and `boot`, and open release 1, all without `:skip`.

**Right:** both releases have only 101, as DIAZ, ANA, 9. No entry is damaged, and an acknowledged change
is never lost (NOTES.md, rule 2). None of README.md's limits covers this.

**Seen:** every call succeeds. In both releases 101 is gone, and all 200 removed records are back. A
`scrub` then erases DIAZ and keeps OKAFOR. With a `scrub` just before step 3, nothing goes wrong.

A bad bit in that place also does these:
- **A release reads records in another's layout,** against SPEC.md and rule 1. Give release 1 the
  fields `bags` and `kg`, each from 0 to 200, and releases 2 and 3 the same in the other order. Put 1
  to 300 as 2 bags of 23 kg, and apply a batch that puts them all as 2 bags of 30 kg. Install and
  confirm release 2, remove 2 to 300, and install and start release 3. Call `flip_bit(35 * 4096)`. A
  plain `open` should find one record, with 2 bags of 30 kg. It finds 300, each with 30 bags of 2 kg.
- **No release starts.** Start a trial, confirm it, and put 1 as NAIR, ARJUN, 45, 300 times. Install and
  confirm a release 3 that drops `kg` at 45. Install and start a release 4 that adds it again as 0. Call
  `flip_bit(161 * 4096)` and `reject`. Release 3 should start. But `boot` fails with `Damaged.records`,
  and `boot(:skip)` panics with "a trial only saves records that convert back".
- **`:skip` changes many records.** For each id from 1 to 5,000, put it, and remove the one that's 100
  lower, if any. Call `flip_bit(40 * 4096)`. A plain `open` fails with `Damaged.records`. With `:skip` it
  should find 4,901 to 5,000, since README.md has a skipped entry affect just its own record. It finds
  200 records, starting with 2,348.

### Bug 2: `apply` writes over a bad bit in unused flash, and acknowledges a batch that's broken
Put 101 as NAIR/ARJUN, 18. Call `flip_bit(34 * 4096 + 140)`, which is in the blank part of that sector.
Open the store, and apply a batch that puts 102 as SANTOS/LIZA, 30 and 103 as LEE/MIN, 20.

**Right:** the batch is saved whole, or refused (rules 2 and 10). flash.stet promises that "the package
only programs bytes that read as erased", and a `put` that reaches that place is refused as `stale`.

**Seen:** `SimulatedFlash` panics with "a write is to bytes that aren't erased". With a `Flash` that just
clears bits, as NOR flash does, `apply` returns. Then `get(102)` and a plain `open` fail with
`Damaged.records`, and `:skip` finds 103 but not 102.

### Bug 3: after a power cut, `provision` with another sector size overwrites a working chip
Put 101 and start a trial. Call `cut_power(0)` or `cut_power(1)`, and then `confirm`. Restore the power,
and `provision` the same bytes through a `Flash` that reports 128 sectors of 8,192 bytes.

**Right:** `already_provisioned`, which NOTES.md promises "even with another `Geometry`".

**Seen:** it succeeds, and `boot` with the factory's `Geometry` then fails as `wrong_geometry`. With
`flip_bit(20)` in place of the trial and the cut, `boot` does refuse the wrong `Geometry`, but
`provision` still succeeds, and leaves an empty store.

### For the owner to decide
README.md or NOTES.md names each of these gaps. I saw each one, and each could hurt a traveler.
1. **One bad bit can stop every scrub until a trial ends.** Put and remove 101, put 102, and start a
   trial. Flip a bit of the old log's removal, at `34 * 4096 + 40`, and remove 102. `scrub` is refused
   as `trial_in_progress`, and both names stay on the chip, though the trial skipped nothing.
   `remove(101)` doesn't help. README.md says to put that id again, but the refusal doesn't give it.
2. **A scrub takes away a batch's protection from damage.** Apply a batch that puts 101 and 102, call
   `scrub`, and flip a bit of 102's name. A plain `open` finds only 101, with no error. The same goes for
   any log that ends in a single entry, and a scrub that compacts always leaves one.
3. **Two bad bits split a log's last batch,** with no error: one in its last change, and one that sets
   the flag which follows a tear in that change's copy.
4. **One bad bit brings in part of a batch that was never acknowledged.** I cut a batch of 200, and a
   plain `open` found none of it. After a flip in its blank entry, a plain `open` found 101 of them.
5. **A trial that skips a record can lose the old release's good copy.** Of two records, I skipped one
   and removed the other. After 3,000 puts of a third and a fallback, the skipped one was gone.
6. **A trial that loses its manifest can cost every record, even those from before the switch.** Of
   three records, I removed two, made 3,000 puts, and cut the fallback after its first erase. After I
   wiped the one sector that had both copies of the manifest, `boot(:skip)` left an empty store.
7. **A chip from an earlier version of the package can be emptied by a wrong `Geometry`.** With
   tests/saved_chip.hex and a `write_size` of 64 for 8, `reject`, `boot` and `open` all succeed, and the
   store has neither of its two records.
8. **A scrub erases what a wiped sector hides.** The ticket accepts that such a sector isn't reported.
   With the second of three wiped, `open` found 102 of 300 records, and `scrub` then erased the 96 that
   were still whole in the third.
