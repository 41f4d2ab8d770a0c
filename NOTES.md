# Notes

## Open questions about the spec
- **Who decides that a trial has failed?** The spec doesn't say. Here it fails when something calls
  `reject`, when it has used its starts without a `confirm`, or when its image is damaged. A start
  after a power cut counts too, since the boot loader can't tell one from a crash.
- **May a trial use a field that it added?** Only with the field's initial value. The old layout has
  nowhere to keep another, so such a write is refused until the trial is confirmed.
- **May a migration lose data?** Here it may not. An update is refused if a stored value wouldn't
  fit, and a field can only be dropped once every record holds the same declared value in it.
- **How much damage to the flash must a kiosk survive?** The spec only speaks of power cuts. These
  cases still stop a kiosk or lose a record:
  - If both copies of a trial's manifest are lost, as one bad sector can do, `boot` fails for good,
    even with `:skip`. It could start the old release instead, without any of the trial's changes.
  - `confirm` doesn't check the trial's image, and a fallback that has been decided doesn't turn back
    if the old image is then damaged. Either gives up the only release that can start. `confirm`
    could refuse, at the cost of reading the image.
  - Damage to a log's last entry, or an entry that's wiped blank, can lose changes with no error.
    That includes the old log's last entry during a trial. Telling it from a tear would take a
    second write for each change.
  - A damaged record isn't mended from the other slot's copy. So a record that a trial skipped is
    lost if the trial changes so many that the fallback rewrites the old log.
- **May releases describe the chip differently?** Here the boot loader and every release have to give
  the same `Geometry`, and nothing checks that they do. The boot record could store it.

## Rules that must always hold
1. Firmware never starts against records in another release's layout.
2. A change that was acknowledged is never lost, wherever the power fails, even during a fallback.
   One that wasn't acknowledged is either made in full or not at all.
3. Until a trial is confirmed, a write that the old release couldn't hold is refused.
4. A record that's converted for a trial, and then converted back, is exactly what it was.
5. Falling back costs only the changes made since the switch, however many records there are.
6. No power cut leaves the kiosk without a release to start.

## Other rules
- A record is found by a 64-bit id that the firmware chooses. Each `put` or `remove` stands alone.
- During a trial, the store holds only as many records as both releases have room for.
- A full store refuses a new record, but still lets one be replaced or removed.
- A record and its 13-byte header have to fit in one sector.
- A slot's firmware area holds the image and two copies of its layout and steps.
- A release may have any version but the running one's, including a lower one or one that failed.
- A trial has to be confirmed before it can install another release.
- If the old release's image is damaged, `reject` fails, and the trial goes on past its starts.
- If both copies of its manifest are damaged, the same goes, and the trial can't change a record
  until it's confirmed.
- A trial whose log ends before its journal starts can't be opened, even with `:skip`. It can fall
  back.
- A chip that has a boot record can't be provisioned again.
- A boot loader and its releases may be built with different versions of this package, so a change
  to what's on the flash has to stay readable by both.
