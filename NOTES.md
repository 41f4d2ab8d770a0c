# Notes

## Open questions
- Should a call read each sector again just before it writes there? Rule 16 is meant to hold whenever
  a bit goes bad, but a call may only read a few more sectors than it used to. For now it checks or
  erases each place once. So a bit that goes bad between that and the same call's write damages the
  entry.

## Rules that must always hold
1. Firmware never starts against records in another release's layout.
2. A change that was acknowledged is never lost, wherever the power fails, even during a fallback.
   One that wasn't acknowledged is either made in full or not at all.
3. Until a trial is confirmed, a write that the old release couldn't hold is refused.
4. A record that's converted for a trial, and then converted back, is exactly what it was.
5. Falling back costs only the changes made since the switch, however many records there are.
6. No power cut leaves the kiosk without a release to start.
7. Damage to one release's firmware during a trial or an unfinished fallback never stops
   `boot(:skip)` from starting the other, so long as it reads as wrong bytes and not as a failed read.
8. A trial's changes are only given up for a lost manifest if the caller passed `:skip`, and the
   caller is told.
9. A call that's refused for its `Geometry` leaves every byte of the chip as it was.
10. A batch is saved whole or not at all, wherever the power fails, and whichever release starts next.
    Whichever the next `open` finds stays so. This holds even if the boot loader or the other release
    was built with a version of this package that has no batches.
11. A batch that's refused leaves every byte of the chip as it was.
12. Until a trial is confirmed, no batch saves a record that the old release couldn't hold.
13. Once `scrub` returns, no value that was removed or replaced can be read off the chip. Nor can one
    from a write that never took effect, or from an entry that was skipped as damaged.
14. The store has the same records after `scrub` as before it, wherever the power fails.
15. A `scrub` that's refused leaves every byte of the chip as it was.
16. One bad bit in a bank's blank flash never changes what a call does to the records, or which
    release starts, whether or not it heals. An erase is taken to mend it. There are two exceptions:
    a store may refuse a call as `stale` if it then works after another `open`, and a bad bit in an
    interrupted batch's own blank entry may bring that batch in. It needn't hold for an earlier version
    of the package, or for a log that one wrote.
17. A bad bit in the old log never makes a fallback bring back a record that the trial removed.
18. `provision` never changes a chip where it can reach a whole copy of the boot record, whatever the
    sector size.

## Other rules
- A trial fails by `reject`, by using up its starts, or by damaged firmware. A start after a power
  cut counts.
- A trial may only give a field that it added its initial value.
- A migration may not lose data. An update is refused if a stored value wouldn't fit, and a field can
  only be dropped once every record holds the same declared value in it.
- A `put` or `remove` is written once, and no record is mended from the other slot. README.md gives
  what can be lost as a result.
- An entry that's wiped wholly blank needn't be reported as damage, even in a saved batch.
- If nothing has changed since the last `scrub`, another writes and erases nothing, even after a
  restart.
- Getting past a bad bit may cost a compaction. On an undamaged chip, guarding against one costs a
  call only a few sectors' reads and one or two erases, however many records there are.
- A record is found by a 64-bit id that the firmware chooses.
- A batch that's empty, or only removes ids that aren't there, writes nothing.
- During a trial, the store holds only as many records as both releases have room for.
- A full store refuses a new record, but still lets one be replaced or removed.
- A record and its 13-byte header have to fit in one sector.
- A slot's firmware area holds the image and two copies of its layout and steps.
- A release may have any version but the running one's, including a lower one or one that failed.
- A trial has to be confirmed before it can install another release.
- If the old release's image is damaged, `reject` fails, and the trial goes on past its starts.
  If that happens before a fallback has finished, `boot` goes back to the trial. It has the starts
  that it had left, and has to fail again before it falls back.
- If both copies of its manifest are damaged, the same goes, and the trial can't change a record or
  `scrub` until it's confirmed.
- If both releases are damaged, `boot` fails and gives up neither. One that reads well again starts.
- A trial whose log ends before its journal starts can't be opened, even with `:skip`. It can fall
  back.
- A boot loader and its releases may be built with different versions of this package, so a change
  to what's on the flash has to stay readable by both.
