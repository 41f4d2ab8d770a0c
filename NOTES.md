# Notes

## Open questions
- The ticket has no case of `scrub` during a trial, when the old release's log has departed travelers
  too. Should it be refused there? For now it works, by rewriting that log from the trial's records.
  So a trial that then loses its manifest leaves the records as of that `scrub`, and not of the
  switch.
- Should `scrub` erase the old release's good copy of a record that a trial skipped as damaged? A
  fallback would bring that back, so for now rule 2 wins, and it's refused as `trial_in_progress`.

## Rules that must always hold
1. Firmware never starts against records in another release's layout.
2. A change that was acknowledged is never lost, wherever the power fails, even during a fallback.
   One that wasn't acknowledged is either made in full or not at all.
3. Until a trial is confirmed, a write that the old release couldn't hold is refused.
4. A record that's converted for a trial, and then converted back, is exactly what it was.
5. Falling back costs only the changes made since the switch, however many records there are.
6. No power cut leaves the kiosk without a release to start.
7. Damage to one release's firmware during a trial or an unfinished fallback never stops
   `boot(:skip)` from starting the other.
8. A trial's changes are only given up for a lost manifest if the caller passed `:skip`, and the
   caller is told.
9. A call that's refused for its `Geometry` leaves every byte of the chip as it was.
10. A batch is saved whole or not at all, wherever the power fails, and whichever release starts next.
    Whichever the next `open` finds stays so. This holds even if the boot loader or the other release
    was built with a version of this package that has no batches.
11. A batch that's refused leaves every byte of the chip as it was.
12. Until a trial is confirmed, no batch saves a record that the old release couldn't hold.
13. Once `scrub` returns, no value that was removed or replaced can be read off the chip. Nor can one
    from a write that never took effect, or from an entry that was skipped as damaged.
14. The store has the same records after `scrub` as before it, wherever the power fails.
15. A `scrub` that's refused leaves every byte of the chip as it was.

## Other rules
- A trial fails by `reject`, by using up its starts, or by damaged firmware. A start after a power
  cut counts.
- A trial may only give a field that it added its initial value.
- A migration may not lose data. An update is refused if a stored value wouldn't fit, and a field can
  only be dropped once every record holds the same declared value in it.
- A `put` or `remove` is written once, and no record is mended from the other slot. README.md gives
  what can be lost as a result.
- An entry that's wiped wholly blank needn't be reported as damage, even in a saved batch.
- If nothing has changed since the last `scrub`, another writes and erases nothing, even after a
  restart.
- A record is found by a 64-bit id that the firmware chooses.
- A batch that's empty, or only removes ids that aren't there, writes nothing.
- During a trial, the store holds only as many records as both releases have room for.
- A full store refuses a new record, but still lets one be replaced or removed.
- A record and its 13-byte header have to fit in one sector.
- A slot's firmware area holds the image and two copies of its layout and steps.
- A release may have any version but the running one's, including a lower one or one that failed.
- A trial has to be confirmed before it can install another release.
- If the old release's image is damaged, `reject` fails, and the trial goes on past its starts.
  If that happens before a fallback has finished, `boot` goes back to the trial. It has the starts
  that it had left, and has to fail again before it falls back.
- If both copies of its manifest are damaged, the same goes, and the trial can't change a record or
  `scrub` until it's confirmed.
- If both releases are damaged, `boot` fails and gives up neither. One that reads well again starts.
- A trial whose log ends before its journal starts can't be opened, even with `:skip`. It can fall
  back.
- A chip that has a boot record can't be provisioned again. That's `already_provisioned`, even with
  another `Geometry`.
- A boot loader and its releases may be built with different versions of this package, so a change
  to what's on the flash has to stay readable by both.
