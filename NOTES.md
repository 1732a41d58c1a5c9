# Notes

## Open questions
- **Who may do what?** The spec names technicians and a supervisor, but forbids neither anything.
  So there are no accounts, and anyone who can reach the server can use all of it.
- **What is "old firmware"?** Here a device is old if another device of its model is on a higher
  version, or if it has no firmware. So a new release makes no device old until one has taken it.
- **Should the tracker keep an image's bytes?** The devices are simulated, so it doesn't. It hashes
  the chunks as they arrive, and keeps each image's version, size and checksum.

## Rules that must always hold
1. A chunk is accepted only if it starts exactly where the previous one ended.
2. No chunk runs past the image's declared size.
3. An image becomes verified only when all of its bytes have arrived and its checksum matches.
4. A device that's unplugged during a flash is left on its last verified image, never a partial one.
5. A device never has more than one flash in progress.
6. Every flash that ends is in its device's history, and history is never rewritten.
7. What the tracker has acknowledged survives a crash.
