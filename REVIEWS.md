# Reviews

## 2027-01-07, of c7e330a
I found two small bugs, both in flash.sh, and none in the server or its pages. Neither puts a wrong
image on a device, and flash.sh exits with 1 in both.

### Bugs
Each begins with an idle valve-1, whose model has no releases, and a file fw.bin that holds `abcdef`.

**1. Given a pipe, flash.sh starts a flash with the wrong checksum, which then blocks the device.**
- Input: `cat fw.bin | ./flash.sh valve-1 1.0.0 /dev/stdin`. Passing `<(cat fw.bin)` as the file does
  the same. That's how one would flash a compressed or a downloaded image.
- Right answer: flash `abcdef`, or refuse the pipe and change nothing, as publish.sh does. NOTES.md
  says that flash.sh's image is its file as it was at the start.
- What it did: it started a flash of 6 bytes with the SHA-256 of no bytes (`e3b0c442…`), which can
  never be verified, and stopped with "a chunk can't be empty". valve-1 stayed `flashing`, and
  `./flash.sh valve-1 1.0.0 fw.bin` was then refused, as "another image" was in progress. If a detach
  had cut off the flash before, that one then gets `cannot_continue`, even after a cancel.

**2. If `URL` ends in a slash, flash.sh says that an idle device is flashing another image.**
- Input: `URL=http://127.0.0.1:8080/ ./flash.sh valve-1 1.0.0 fw.bin`. That's the address as README.md
  writes it for the bus's page, and as a browser copies it.
- Right answer: flash the file, or say that the address is at fault, as publish.sh does. valve-1 has
  no flash in progress.
- What it did: it printed `valve-1: flash  is in progress, of another image with version`, and told
  the user to run `curl -X POST http://127.0.0.1:8080//api/devices/valve-1/flashes//cancel`.

### For the owner to decide
README.md or NOTES.md names each of these but the last two. I tried each, and it could hurt a user.
- **Anyone who can reach the tracker can stop a model's updates.** With no sign-in, a caller can
  publish any image and withdraw it. The model's devices then take nothing until there's another
  release, and that version is gone for good. Requests from another site's pages are refused.
- **On a full store, a bad release can't be withdrawn.** With 64M of memory full, the withdrawal got
  507, while chunks that didn't end a flash still got 200. The bus's page got 503, and /healthz still
  said `ok`. The history is never trimmed, so only a higher limit ends that. It took about 124,000
  flashes. With only 32M, withdrawing 10,000 flashes got 507 though the store wasn't full.
- **A withdrawal doesn't stop the same bytes under another version.** With one file published as
  3.0.0 and 3.0.1, and 3.0.0 withdrawn, a flash of 3.0.1 was verified and shown as up to date.
- **A model's first release doesn't stop a flash of another image.** It was verified, as `unreleased`.
- **Without releases, two different images with one version are both "Up to date".**
- **Starting a flash gives up one that was cut off, with no warning.** flash.sh does that unless the
  flash is continued first. The bytes then all have to be sent again.
- **If a file grows while flash.sh sends it,** its last chunk gets `past_end`, and the flash is left
  in progress. The image's own bytes hadn't changed, so NOTES.md can be read as promising success.
- **A data file whose end was cut off after a kill opens as an earlier state,** with only a line in
  the log. Cutting 300 bytes put a device back from 2.0.0 to 1.0.0, and flashing. That's how Stet's
  store treats a torn write. It warns that there's no backup, and README.md doesn't mention backups.

### What I tried, and found right
- 12,000 random requests of every kind, with kills, against a model of my own. It compared each
  refusal, standing and flash, over continues, releases and withdrawals.
- 16 callers racing on four devices, with a kill every second. No acknowledged chunk or outcome was
  lost, and no chunk counted twice.
- Odd versions, sizes, names, offsets and cursors, bodies cut short, and reused idempotency keys.
- 10,000 devices with the longest names, and 5,000 releases. Each page and list took under 0.2 s, and
  withdrawing 10,000 flashes took 0.3 s. Chunks stayed fast while 100 callers reloaded the bus's page.
- Paging through 301 flashes and 10,000 devices, and opening and replacing 100 streams.
- 2,800 detaches with memory full, across a restart. I didn't try a full disk.
- A second server on the same data, and a data file that's altered, empty or missing. None starts.
- Five open pages through 300 random changes, whose text always caught up with a fresh load. That
  was in the tests' stand-in for a browser, since there's no real one here.
