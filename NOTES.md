# Notes

## Open questions
- **Who may do what?** The spec names technicians and a supervisor, but forbids neither anything.
  So there are no accounts, and anyone who can reach the server can use all of it.
- **What is "old firmware"?** Here a device is old if another device of its model is on a higher
  version, or if it has no firmware. So a new release makes no device old until one has taken it.
- **Should the tracker keep an image's bytes?** The devices are simulated, so it doesn't. It hashes
  the chunks as they arrive, and keeps each image's version, size and checksum.
- **Can two images have the same version?** Here they can, and both count as up to date though their
  checksums differ. The tracker could refuse the second, or flag it.
- **Should an abandoned flash time out?** Here it blocks its device until someone cancels it or
  detaches the device, as after flash.sh is interrupted. A timeout could end a slow flash that's good.
- **How much history should be kept?** Here it's all kept in memory, at about 400 bytes a flash. Once
  memory is full, new flashes get 507, and the page and the list of a large bus can get 503. The
  history could be trimmed, or moved to the store's disk tables, which are experimental.
- **Must a full store have room to detach the whole bus?** Its reserve is the library's, and on a
  full disk that holds about 1,900 detaches in mid-flash (rule 8). More would need our own reserve.

## Rules that must always hold
1. A chunk is accepted only if it starts exactly where the previous one ended.
2. No chunk runs past the image's declared size.
3. An image becomes verified only when all of its bytes have arrived and its checksum matches.
4. A device that's unplugged during a flash is left on its last verified image, never a partial one.
5. A device never has more than one flash in progress.
6. Every flash that ends is in its device's history, which says truly how and when it ended, and is
   never rewritten.
7. What the tracker has acknowledged survives a crash.
8. A detach is recorded even when the store is too full for other writes, while its reserve lasts.
   Past that, it gets 507, changes nothing, and has to be sent again. The reserve is spent only on
   devices that become detached.
9. A device is never removed and never changes its model, and no number is used for two of its
   flashes.
10. An open page refreshes whenever a device that it shows changes.

## Other rules
- An id or a model is 1 to 64 lower-case letters, digits, `-` or `_`.
- The bus has at most 10,000 devices.
- There's no quota on idempotency keys. Each takes memory for a day, so they can fill the store.
- A version is three numbers, compared as numbers. An image has from 1 to 2^56 bytes.
- Any version may be flashed, even the current one or a lower one.
- A device's flashes are numbered from 1, and a chunk or a cancel for any but the one in progress is
  refused.
- A flash that was rolled back can't be resumed. One that's in progress outlasts a restart of the
  tracker, and never times out.
- A rollback of a device's first flash leaves it with no firmware.
- A detach of a detached device, or an attach of an attached one, succeeds and changes nothing. The
  history has only flashes, and no attaches or detaches of an idle device.
- A detached device counts like any other in deciding which firmware is old.
- A page lists 50 flashes, newest first, or 200 devices by id, and links to the rest. Times are UTC.
- A page that has lost touch with the server says so within about a minute, and keeps trying.
- One address can have 100 live pages open. Any more say that they may be out of date.
