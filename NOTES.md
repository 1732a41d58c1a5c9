# Notes

## Open questions
None.

## Rules that must always hold
1. A chunk is accepted only if it starts exactly where the previous one ended.
2. No chunk runs past the image's declared size.
3. An image becomes verified only when all of its bytes have arrived and its checksum matches.
4. A device that's unplugged during a flash is left on its last verified image, never a partial one.
5. A device never has more than one flash in progress.
6. Every flash that ends is in its device's history, which says truly how and when it ended, and is
   never rewritten.
7. What the tracker has acknowledged survives a crash.
8. A detach is recorded even when the store is too full for other writes, while its reserve lasts.
   Past that, it gets 507, changes nothing, and has to be sent again. The reserve is spent only on
   devices that become detached, so a withdrawal that there's no room for gets 507 too.
9. A device is never removed and never changes its model, and no number is used for two of its
   flashes.
10. An open page refreshes whenever what it shows changes, also by a publication or a withdrawal. It
    then shows just what a fresh load would, and whatever didn't change is still in place, with its
    focus and its selection. A link to one device never turns into a link to another.
11. A flash's `last_chunk` changes only when it accepts a chunk, and is then the time of that.
12. flash.sh never sends a file's bytes into a flash of another image, and succeeds only if its own
    image is verified.
13. Once a model has a release, its devices start flashes only of its releases. No flash of a
    withdrawn release starts, stays in progress or becomes verified. Continuing a flash is a start.
14. A release is never removed and never changes its image, and a withdrawal is never undone.
15. A device whose model has releases is up to date exactly when it's on the target's image. The
    target is the model's highest release that isn't withdrawn.
16. A withdrawal rolls back every flash in progress of that image on that model's devices, all
    together or not at all, and no others. A device that's already on the image keeps it.
17. A flash begins with no bytes, unless it continues its device's latest flash, which a detach cut
    off. It then begins with just that one's image, chunks and bytes.
18. A continued flash is verified only if all of its bytes, from before and after each detach, have
    arrived and together match its checksum. Until then, its device stays on its last verified image.
19. publish.sh succeeds only if the tracker has published its release. The size and the checksum
    that it or flash.sh declares are always of the same bytes.
20. An open page is never out of date for much over a minute without saying so. With a good
    connection it has no notice, however quiet the bus is.

## Other rules
- An image's bytes aren't kept. They're hashed as they arrive.
- If its model has no releases, a device is old if it has no firmware, or another device of its
  model is on a higher version. Its own page then doesn't say whether it's old.
- An id or a model is 1 to 64 lower-case letters, digits, `-` or `_`.
- The bus has at most 10,000 devices.
- The history is never trimmed, and there's no quota on idempotency keys.
- A version is three numbers, compared as numbers. An image has from 1 to 2^56 bytes.
- A device may be flashed with its current version or a lower one. Until its model has a release,
  it takes any image, and two images may have one version.
- An image is a release only if its version, size and checksum all match. So a withdrawal leaves
  alone a flash of other bytes under that version, or of those bytes under another.
- A flash that's in progress when its model gets its first release goes on, whatever its image. If
  that image is later published and withdrawn, it's rolled back like any other.
- Refusals of a start or a continue come in this order: 404, `detached` or `already_flashing`,
  `cannot_continue`, and then `not_released` or `withdrawn`. A continue goes by the releases as they
  are now, and not as they were before the detach.
- A release may be lower than the target, or have the same bytes as another.
- A device's flashes are numbered from 1, and a chunk or a cancel for any but the one in progress is
  refused.
- A flash that was rolled back takes no more chunks. One that a detach cut off can be continued,
  as a new flash, however long ago that was, until its device starts another.
- A flash that's in progress outlasts a restart of the tracker, and never times out.
- A continued flash's counts include what it began with, also in the history. Nothing else in a
  reply or on a page says that it was continued.
- `last_chunk` is null until a flash takes a chunk itself, and is kept when the flash ends. A flash
  that was saved before there was a `last_chunk` has null, until it takes another chunk.
- Both pages show the `last_chunk` of a flash in progress beside its progress, if it has one.
- flash.sh and publish.sh take only a regular file, or a link to one. Given anything else, such as a
  pipe, they say so, change nothing and exit with 1.
- Both ignore any slashes at the end of `URL`, and neither follows a redirect.
- If any answer isn't the tracker's, or there's none, they exit with 1 and say that the address didn't
  answer as the tracker. They name it as it was given, without any user or password. A 401, 403, 407
  or 502 is never the tracker's. Any other refusal that's in its format is shown as it is.
- flash.sh resumes a flash in progress that has its version, size and checksum, and says so. If the
  flash is of any other image, it changes nothing, says how to cancel it, and exits with 1.
- flash.sh never continues a flash. On an idle device it starts from the first byte, after which the
  flash that was cut off can't be continued.
- flash.sh resumes a flash even if another run is still sending it. Whichever run loses the race
  for a chunk exits with 1, and the other goes on.
- flash.sh's image is its file as it was at the start. If the bytes still to be sent are changed in
  place during the run, the image isn't verified, and it exits with 1. On Linux, it goes on with its
  own build if the file is removed or another is renamed over it. Elsewhere that fails too.
- A repeat gets its first reply as it was sent, so a reply from before there was a `last_chunk`
  lacks that field.
- A rollback of a device's first flash leaves it with no firmware.
- A detach of a detached device, or an attach of an attached one, succeeds and changes nothing. The
  history has only flashes, and no attaches or detaches of an idle device.
- A detached device counts like any other in deciding which firmware is old, and as being on its
  release. A device that's flashing counts as on one release and as flashing another, or the same.
- A page lists 50 flashes, newest first, or 200 devices by id, and links to the rest. A model's page
  lists all of its releases, and there's no limit on those. Times are UTC.
- Every valid name has a model's page and a list of releases, even if no device has that model.
- A page that has lost touch with the server keeps trying, and has its notice until it has caught up.
  Behind a proxy that holds its stream back, it has the notice and doesn't refresh.
- A hidden tab doesn't follow changes. Once it's shown, it catches up or warns within 5 seconds, or 30
  if it was already waiting to.
- One address can have 100 live pages open. Any more say that they may be out of date.
