# Notes

## Rules that must always hold
1. Firmware never starts against records in another release's layout.
2. A change or a batch that was acknowledged is never lost, wherever the power fails, even during a
   fallback. One that wasn't is saved whole or not at all, whichever release starts next, and
   whichever the next `open` finds stays so. For a batch, this holds even if the boot loader or the
   other release was built with a version of this package from before batches.
3. Until a trial is confirmed, a record that the old release couldn't hold is refused, whether it's
   put by itself or in a batch.
4. A record that's converted for a trial, and then converted back, is exactly what it was.
5. Falling back costs only the changes made since the switch, however many records there are.
6. No power cut leaves the kiosk without a release to start.
7. Damage to one release's firmware during a trial or an unfinished fallback never stops
   `boot(:skip)` from starting the other, so long as it reads as wrong bytes and not as a failed read.
8. A trial's changes are only given up for a lost manifest if the caller passed `:skip`, and the
   caller is told.
9. A refused batch, a refused `scrub` and any call that's refused for its `Geometry` leave every byte
   of the chip as it was. So does `provision` wherever it can reach a whole copy of the boot record,
   whatever the sector size.
10. The store has the same records after `scrub` as before it, wherever the power fails. Once it
    returns, no value that was removed or replaced can be read off the chip. Nor can one from a write
    that never took effect, or from a cell that was skipped as damaged.
11. One bad bit in a bank's blank flash never changes what a call does to the records, or which
    release starts, whether or not it heals. An erase is taken to mend it. These are the exceptions:
    - A store may refuse a call as `stale`, if it then works after another `open`.
    - A bad bit in an interrupted batch's gate may bring that batch in.
    - A call checks or erases each place once, so a bit that goes bad between that and the call's
      write damages the cell.
    - It needn't hold for a version of this package from before the bad-bit fixes, or for a log that
      one wrote.
12. A bad bit in the old log never makes a fallback bring back a record that the trial removed.

## Other rules
- A start after a power cut counts as one of a trial's starts.
- A trial may only give a field that it added its initial value.
- An update is refused if a stored value wouldn't fit, and a field can only be dropped once every
  record holds the same declared value in it.
- On an undamaged chip, guarding against a bad bit costs a call only a few sectors' reads and one or
  two erases, however many records there are.
- A batch that only removes ids that aren't there writes nothing.
- During a trial, the store holds only as many records as both releases have room for.
- A full store refuses a new record, but still lets one be replaced or removed.
- A record and its 13-byte header have to fit in one sector.
- A release may have any version but the running one's, including a lower one or one that failed.
- A trial has to be confirmed before it can install another release.
- While the old release's firmware is damaged, `reject` fails, and the trial goes on past its starts.
  A trial that `boot` goes back to has the starts that it had left, and has to fail again before it
  falls back.
- If the old release has lost both copies of its manifest, the trial can't `put` or `remove` until
  it's confirmed.
- If both releases are damaged, `boot` fails and gives up neither. One that reads well again starts.
- A trial whose log ends before its journal starts can't be opened, even with `:skip`. It can fall
  back.
- A boot loader and its releases may be built with different versions of this package, so a change
  to what's on the flash has to stay readable by both.
