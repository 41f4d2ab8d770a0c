# Reviews
Bugs 1 to 6 below have since been fixed. Bug 7 and the gaps remain, and README.md gives each as a limit.

## 2027-01-08, of 0ab80f6
I called the package from a program that had added it. These went right:
- 20,000 random runs of 60 starts each, beside a plain map, on chips of many shapes. They had two open
  stores, batches, trials, fallbacks and power cuts. None lost a record or wrote on a refusal. None of
  their 1.3 million scrubs left an earlier name on the chip, or work for a second scrub.
- 500,000 records with regular ids and odd names (Arabic, empty, `/`, `A/`, NUL), through a trial, a
  scrub and a fallback, and the benchmark with 8,000,000.

I also tried bad bits in unused flash, a wrong `Geometry`, and the limits that README.md gives.

Each case begins with README.md's chip, and release 1 provisioned and started. To "start a trial" is
to `install` README.md's release 2, `boot` and `open` it.

### Bug 1: one bad bit in a blank sector loses records and brings back removed ones, with no error
1. Start a trial. Put 101 as NAIR, ARJUN, 18, and do that 100 times. Apply a batch that puts 201 to
   400, each as OKAFOR, EMEKA, 25. Remove 101. Call `reject` and `boot`.
2. In release 1, remove 201 to 400. Start a trial again, and put 101 as DIAZ, ANA, 9.
3. Call `flip_bit(161 * 4096)`. That's the first byte of the blank sector after the trial's log.
4. Open release 2. Then call `reject` and `boot`, and open release 1, all without `:skip`.

**Right:** both releases have only 101, as DIAZ, ANA, 9. No entry is damaged, and an acknowledged change
is never lost (NOTES.md, rule 2). None of README.md's limits covers this.

**Seen:** every call succeeds. In both releases 101 is gone, and all 200 removed records are back. A
`scrub` then erases DIAZ and keeps OKAFOR. With a `scrub` just before step 3, nothing goes wrong.

A bad bit in that place also does these:
- **A release reads records in another's layout,** against SPEC.md and rule 1. Give release 1 the
  fields `bags` and `kg`, each from 0 to 200, and releases 2 and 3 the same in the other order. Put 1
  to 300 as 2 bags of 23 kg, and apply a batch that puts them all as 2 bags of 30 kg. Install and
  confirm release 2, remove 2 to 300, and install and start release 3. Call `flip_bit(35 * 4096)`. A
  plain `open` should find one record, with 2 bags of 30 kg. It finds 300, each with 30 bags of 2 kg.
- **No release starts.** Start a trial, confirm it, and put 1 as NAIR, ARJUN, 45, 300 times. Install and
  confirm a release 3 that drops `kg` at 45. Install and start a release 4 that adds it again as 0. Call
  `flip_bit(161 * 4096)` and `reject`. Release 3 should start. But `boot` fails with `Damaged.records`,
  and `boot(:skip)` panics with "a trial only saves records that convert back".
- **`:skip` changes many records.** For each id from 1 to 5,000, put it, and remove the one that's 100
  lower, if any. Call `flip_bit(40 * 4096)`. A plain `open` fails with `Damaged.records`. With `:skip` it
  should find 4,901 to 5,000, since README.md has a skipped entry affect just its own record. It finds
  200 records, starting with 2,348.

### Bug 2: `apply` writes over a bad bit in unused flash, and acknowledges a batch that's broken
Put 101 as NAIR/ARJUN, 18. Call `flip_bit(34 * 4096 + 140)`, which is in the blank part of that sector.
Open the store, and apply a batch that puts 102 as SANTOS/LIZA, 30 and 103 as LEE/MIN, 20.

**Right:** the batch is saved whole, or refused (rules 2 and 10). flash.stet promises that "the package
only programs bytes that read as erased", and a `put` that reaches that place is refused as `stale`.

**Seen:** `SimulatedFlash` panics with "a write is to bytes that aren't erased". With a `Flash` that just
clears bits, as NOR flash does, `apply` returns. Then `get(102)` and a plain `open` fail with
`Damaged.records`, and `:skip` finds 103 but not 102.

### Bug 3: after a power cut, `provision` with another sector size overwrites a working chip
Put 101 and start a trial. Call `cut_power(0)` or `cut_power(1)`, and then `confirm`. Restore the power,
and `provision` the same bytes through a `Flash` that reports 128 sectors of 8,192 bytes.

**Right:** `already_provisioned`, which NOTES.md promises "even with another `Geometry`".

**Seen:** it succeeds, and `boot` with the factory's `Geometry` then fails as `wrong_geometry`. With
`flip_bit(20)` in place of the trial and the cut, `boot` does refuse the wrong `Geometry`, but
`provision` still succeeds, and leaves an empty store.

### For the owner to decide
README.md or NOTES.md names each of these gaps. I saw each one, and each could hurt a traveler.
1. **One bad bit can stop every scrub until a trial ends.** Put and remove 101, put 102, and start a
   trial. Flip a bit of the old log's removal, at `34 * 4096 + 40`, and remove 102. `scrub` is refused
   as `trial_in_progress`, and both names stay on the chip, though the trial skipped nothing.
   `remove(101)` doesn't help. README.md says to put that id again, but the refusal doesn't give it.
2. **A scrub takes away a batch's protection from damage.** Apply a batch that puts 101 and 102, call
   `scrub`, and flip a bit of 102's name. A plain `open` finds only 101, with no error. The same goes for
   any log that ends in a single entry, and a scrub that compacts always leaves one.
3. **Two bad bits split a log's last batch,** with no error: one in its last change, and one that sets
   the flag which follows a tear in that change's copy.
4. **One bad bit brings in part of a batch that was never acknowledged.** I cut a batch of 200, and a
   plain `open` found none of it. After a flip in its blank entry, a plain `open` found 101 of them.
5. **A trial that skips a record can lose the old release's good copy.** Of two records, I skipped one
   and removed the other. After 3,000 puts of a third and a fallback, the skipped one was gone.
6. **A trial that loses its manifest can cost every record, even those from before the switch.** Of
   three records, I removed two, made 3,000 puts, and cut the fallback after its first erase. After I
   wiped the one sector that had both copies of the manifest, `boot(:skip)` left an empty store.
7. **A chip from an earlier version of the package can be emptied by a wrong `Geometry`.** With
   tests/saved_chip.hex and a `write_size` of 64 for 8, `reject`, `boot` and `open` all succeed, and the
   store has neither of its two records.
8. **A scrub erases what a wiped sector hides.** The ticket accepts that such a sector isn't reported.
   With the second of three wiped, `open` found 102 of 300 records, and `scrub` then erased the 96 that
   were still whole in the third.

## 2027-01-08, of 09a4bf0
The code is the same as above, so the numbers go on from there. I looked where that review didn't.
These went right:
- 22,000 random runs of 40 starts each, beside a plain map, through chains of releases with random
  layouts and steps. They had empty layouts, the ends of Int, reused versions, sectors of 256 to 528
  bytes, chips that didn't start blank, damaged firmware that healed, and lost manifests. Two stores
  stayed open through 870,000 failed reads, writes and erases, torn in nine ways.
- `sh slow/old_package.sh`. I also ran its batch, scrub and power-cut tests with the boot loaders of
  ed77ced and 7200cb4, but with today's `boot(:skip)`. Only the test that calls off a fallback failed,
  which those versions can't do.

In 100,000 more runs, one bit went bad and the writes went on. I also tried bits that read well again,
overfilled trials, and sectors that fail for good.

Cases begin as above, unless they say otherwise. All four bugs show on `SimulatedFlash`. Bugs 5 and 6
flip a bit back, as the ticket in 28c833d does with an image: "A weak bit can read well again, and a
later fallback must then still keep every change."

### Bug 4: after a power cut and one bad bit in unused flash, a `put` is lost and lets in half a batch
1. Put 103 as LEE/MIN, 20. Call `cut_power(3, :nothing)`, and apply a batch that removes 103 and puts
   201 to 400, each as OKAFOR/EMEKA, 25. Restore the power.
2. Call `flip_bit(34 * 4096 + 2000)`. That's in the unused part of 103's sector, and isn't the batch's
   blank entry, as in gap 4. After `boot`, a plain `open` finds only 103.
3. Put 103 as DIAZ/ANA, 9, and open the store again.

**Right:** only 103, as DIAZ/ANA, 9. The `put` was acknowledged, and a batch that `open` didn't find
stays absent (rules 2 and 10).

**Seen:** no error. 103 is gone, and the store has 201 to 300.

**That bit also lets a stale store scrub a record away.** Put 103, and tear a put of 104 with
`cut_power(0)`. Restore the power, open a store, and flip the bit. Open a second store, and put 105 with
it. The first should refuse `scrub` as `stale`. It succeeds, and the next `open` has no 105.

### Bug 5: a weak bit in unused flash loses acknowledged records once it reads well again
Call `flip_bit(34 * 4096)`, where the first entry would go. Open the store, and put 201 to 400, one at a
time. A plain `open` finds all 200. Flip the bit back, and open the store again.

**Right:** all 200 (rule 2). No entry was ever damaged or wiped, and every byte of the chip is now just
as the package left it.

**Seen:** the store is empty, with no error. With 101 put first, and the bit at `34 * 4096 + 40`, it
loses 201 to 300. There, a `scrub` before the bit healed prevented it.

### Bug 6: a weak bit in the old log makes a fallback bring back a record that the trial removed
1. Put 101 as NAIR/ARJUN, 18 and 102 as SANTOS/LIZA, 30. Start a trial, and remove 101.
2. Call `flip_bit(34 * 4096 + 15)`, in the old log's NAIR. Put 104 as KIM, SOO, 5, and do that 3,000
   times. Flip the bit back.
3. Call `reject` and `boot`, and open release 1.

**Right:** 102 and 104. A fallback keeps every acknowledged change (SPEC.md and rule 2), and the trial's
log was never damaged.

**Seen:** 101 is back, with no error and no `:skip`. A `scrub` just before step 3 is refused as
`trial_in_progress`, on a chip with no damage. 101 also comes back if the bit reads wrong only once.

### Bug 7: an overfilled trial that fails leaves no release to start
1. Provision 12 sectors of 256 bytes, with 256 for firmware, and README.md's release 1. The capacity
   is 6. Put 1 as A/B, 20. Install and start a release 2 with only `kg`, which drops `name` as A/B.
2. For each id from 2 to 8, put it and remove it. Put 9 to 13, and then 1 again.
3. Damage the seven removals, with `flip_bit(2048 + 28 * k)` for k from 1 to 7. With `:skip`, the trial
   opens with 13 records. Call `reject`, and then `boot(:skip)`.

**Right:** one of the releases starts. Both are whole, and `:skip` is the way past damaged entries.
README.md has an overfilled trial refuse `scrub`, but gives no such limit for a fallback.

**Seen:** `reject` succeeds. Each `boot(:skip)` then fails as `full`, and both releases' `open` as
`wrong_release`, so no record can be removed to make room. It's unlikely on a larger chip: README.md's
took 49 damaged removals, with an old layout that had a 2,000-byte field.

### For the owner to decide
I saw each of these too. README.md or NOTES.md names 11 to 14, at least in part, but not 9 or 10.

9. **A worn-out boot sector strands a kiosk.** With a `Flash` whose `erase(1)` always fails as
   `device_error`, one `scrub` made `boot(:skip)` and `open` fail, though the first copy of the boot
   record and the firmware were whole. Hourly scrubs can erase that sector 8,760 times a year. And
   when a bank's first sector wouldn't erase, `scrub` failed and left the names in the next two as well.
10. **Rule 7 doesn't hold if the chip reports damage as a failed read,** as one with ECC may. With the
    trial's image unreadable, `boot(:skip)` failed past the trial's starts, until I called `reject`.
    With the old image unreadable after a `reject`, it didn't go back to the trial.
11. **Damage to the old log loses records that the trial has whole,** with no error. With one bad bit
    in the old log's last entry, the fallback lost that record. With its first entry wiped blank, the
    fallback also lost all 200 records that the trial had put.
12. **A wiped entry can undo a later `put`.** Put 101, 102 and 103, and wipe 102's entry. Open the
    store, and put 103 as DIAZ/ANA, 9. That's acknowledged, but the next `open` has the earlier 103.
13. **A trial can't remove a record that it skipped.** I skipped the migrated 101, and applied a batch
    that removed 101 and put 104. That was acknowledged, but after a fallback the store had both.
14. **Once a release is confirmed, one bad bit in its image stops `boot(:skip)`.** README.md only
    promises another release during a trial or an unfinished fallback.
