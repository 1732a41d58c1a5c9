# Notes

## Open questions
None.

## Rules that must always hold
1. A chunk is accepted only if it starts exactly where the previous one ended, and doesn't run past
   the image's declared size.
2. An image becomes verified only when all of its bytes have arrived, and together match its checksum.
   For a continued flash, that means the bytes from before and after each detach.
3. Until a flash is verified, its device stays on its last verified image. So one that's unplugged is
   left on that, and never on a partial one.
4. A device never has more than one flash in progress.
5. A flash begins with no bytes, unless it continues its device's latest flash, which a detach cut
   off. It then begins with just that one's image, chunks and bytes.
6. A flash's `last_chunk` changes only when it accepts a chunk, and is then the time of that.
7. Every flash that ends is in its device's history, which says truly how and when it ended, and is
   never rewritten.
8. A device is never removed and never changes its model, and no number is used for two of its
   flashes.
9. What the tracker has acknowledged survives a crash.
10. A detach is recorded even when the store is too full for other writes, while its reserve lasts.
    Past that, it gets 507 and changes nothing. The reserve is spent only on devices that become
    detached.
11. A release is never removed and never changes its image, and a withdrawal is never undone.
12. Once a model has a release, its devices start or continue flashes only of its releases that aren't
    withdrawn. A withdrawal rolls back every flash in progress of that image on that model's devices,
    all together or not at all, so none becomes verified. It changes no other flash, and no device's
    image.
13. A device whose model has releases is up to date exactly when it's on the target's image. The
    target is the model's highest release that isn't withdrawn.
14. An open page refreshes whenever what it shows changes, and is never out of date for much over a
    minute without saying so. With a good connection it has no notice, however quiet the bus is.
15. A refresh leaves a page just as a fresh load would be. Whatever didn't change is still in place,
    with its focus and its selection, and a link to one device never turns into a link to another.
16. flash.sh succeeds only if its own image is verified, and publish.sh only if the tracker has
    published its release. The size and the checksum that either declares are of the same bytes, and
    flash.sh never sends a file's bytes into a flash of another image.

## Other rules
**Devices and flashes**
- An id or a model is 1 to 64 lower-case letters, digits, `-` or `_`.
- A version is three numbers, compared as numbers, so 1.10.0 is higher than 1.9.0.
- An image has from 1 to 2^56 bytes, which are hashed as they arrive and not kept.
- A device may be flashed with its current version or a lower one.
- A device's flashes are numbered from 1. A chunk or a cancel for any but the one in progress is
  refused.
- Refusals of a start or a continue come in this order: 404, `detached` or `already_flashing`,
  `cannot_continue`, and then `not_released` or `withdrawn`.
- A flash can be continued however long ago it was cut off. The new flash has the next number and
  its own start time. Its counts include what it began with, also in the history.
- A flash that was saved before there was a `last_chunk` has null, until it takes another chunk.
- A rollback of a device's first flash leaves it with no firmware.
- A detach of a detached device, or an attach of an attached one, succeeds and changes nothing. The
  history has only flashes, and no attaches or detaches of an idle device.

**Releases**
- An image is a release only if its version, size and checksum all match. So a withdrawal leaves
  alone a flash of other bytes under that version, or of those bytes under another.
- A release may be lower than the target, or have the same bytes as another.
- A flash that's in progress when its model gets its first release goes on, whatever its image. If
  that image is later published and withdrawn, it's rolled back like any other.
- A detached device counts like any other in deciding which firmware is old, and as being on its
  release. A device that's flashing counts as on one release and as flashing another, or the same.
- Every valid name has a model's page and a list of releases, even if no device has that model.

**Pages**
- A page lists 50 flashes, newest first, or 200 devices by id, and links to the rest. A model's page
  lists all of its releases, and there's no limit on those. Times are UTC.
- If its model has no releases, a device's own page doesn't say whether it's up to date.
- A page that has lost touch with the server keeps trying, and has its notice until it has caught up.
  Behind a proxy that holds its stream back, it has the notice and doesn't refresh.
- A hidden tab doesn't follow changes. Once it's shown, it catches up or warns within 5 seconds, or 30
  if it was already waiting to.
- One address can have 100 live pages open. Any more say that they may be out of date.

**flash.sh and publish.sh**
- Both take a regular file or a link to one. Given anything else, such as a pipe, they say so, change
  nothing and exit with 1.
- Both ignore any slashes at the end of `URL`.
- If any answer isn't the tracker's, or there's none, they say that the address didn't answer as the
  tracker. They name it as it was given, without any user or password. A 401, 403, 407 or 502 is never
  the tracker's. Any other refusal that's in its format is shown as it is, and they exit with 1.
- flash.sh resumes a flash that has its version, size and checksum, and says so. It does that even if
  another run is still sending it. Whichever run loses the race for a chunk exits with 1, and the other
  goes on.
- flash.sh's image is its file as it was at the start. If the bytes still to be sent are changed in
  place during the run, the image isn't verified, and it exits with 1. On Linux, it goes on with its
  own build if the file is removed or another is renamed over it. Elsewhere that fails too.
