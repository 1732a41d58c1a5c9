# Reviews

## 2027-01-07, of c7e330a
I found two small bugs, both in flash.sh, and none in the server or its pages. Neither puts a wrong
image on a device, and flash.sh exits with 1 in both.

### Bugs
Each begins with an idle valve-1, whose model has no releases, and a file fw.bin that holds `abcdef`.

**1. Given a pipe, flash.sh starts a flash with the wrong checksum, which then blocks the device.**
- Input: `cat fw.bin | ./flash.sh valve-1 1.0.0 /dev/stdin`. Passing `<(cat fw.bin)` as the file does
  the same. That's how one would flash a compressed or a downloaded image.
- Right answer: flash `abcdef`, or refuse the pipe and change nothing, as publish.sh does. NOTES.md
  says that flash.sh's image is its file as it was at the start.
- What it did: it started a flash of 6 bytes with the SHA-256 of no bytes (`e3b0c442…`), which can
  never be verified, and stopped with "a chunk can't be empty". valve-1 stayed `flashing`, and
  `./flash.sh valve-1 1.0.0 fw.bin` was then refused, as "another image" was in progress. If a detach
  had cut off the flash before, that one then gets `cannot_continue`, even after a cancel.

**2. If `URL` ends in a slash, flash.sh says that an idle device is flashing another image.**
- Input: `URL=http://127.0.0.1:8080/ ./flash.sh valve-1 1.0.0 fw.bin`. That's the address as README.md
  writes it for the bus's page, and as a browser copies it.
- Right answer: flash the file, or say that the address is at fault, as publish.sh does. valve-1 has
  no flash in progress.
- What it did: it printed `valve-1: flash  is in progress, of another image with version`, and told
  the user to run `curl -X POST http://127.0.0.1:8080//api/devices/valve-1/flashes//cancel`.

### For the owner to decide
README.md or NOTES.md names each of these but the last two. I tried each, and it could hurt a user.
- **Anyone who can reach the tracker can stop a model's updates.** With no sign-in, a caller can
  publish any image and withdraw it. The model's devices then take nothing until there's another
  release, and that version is gone for good. Requests from another site's pages are refused.
- **On a full store, a bad release can't be withdrawn.** With 64M of memory full, the withdrawal got
  507, while chunks that didn't end a flash still got 200. The bus's page got 503, and /healthz still
  said `ok`. The history is never trimmed, so only a higher limit ends that. It took about 124,000
  flashes. With only 32M, withdrawing 10,000 flashes got 507 though the store wasn't full.
- **A withdrawal doesn't stop the same bytes under another version.** With one file published as
  3.0.0 and 3.0.1, and 3.0.0 withdrawn, a flash of 3.0.1 was verified and shown as up to date.
- **A model's first release doesn't stop a flash of another image.** It was verified, as `unreleased`.
- **Without releases, two different images with one version are both "Up to date".**
- **Starting a flash gives up one that was cut off, with no warning.** flash.sh does that unless the
  flash is continued first. The bytes then all have to be sent again.
- **If a file grows while flash.sh sends it,** its last chunk gets `past_end`, and the flash is left
  in progress. The image's own bytes hadn't changed, so NOTES.md can be read as promising success.
- **A data file whose end was cut off after a kill opens as an earlier state,** with only a line in
  the log. Cutting 300 bytes put a device back from 2.0.0 to 1.0.0, and flashing. That's how Stet's
  store treats a torn write. It warns that there's no backup, and README.md doesn't mention backups.

### What I tried, and found right
- 12,000 random requests of every kind, with kills, against a model of my own. It compared each
  refusal, standing and flash, over continues, releases and withdrawals.
- 16 callers racing on four devices, with a kill every second. No acknowledged chunk or outcome was
  lost, and no chunk counted twice.
- Odd versions, sizes, names, offsets and cursors, bodies cut short, and reused idempotency keys.
- 10,000 devices with the longest names, and 5,000 releases. Each page and list took under 0.2 s, and
  withdrawing 10,000 flashes took 0.3 s. Chunks stayed fast while 100 callers reloaded the bus's page.
- Paging through 301 flashes and 10,000 devices, and opening and replacing 100 streams.
- 2,800 detaches with memory full, across a restart. I didn't try a full disk.
- A second server on the same data, and a data file that's altered, empty or missing. None starts.
- Five open pages through 300 random changes, whose text always caught up with a fresh load. That
  was in the tests' stand-in for a browser, since there's no real one here.

## 2027-01-07, a second review, of 1062580
I looked where the review above didn't, and found five bugs. None puts a wrong image on a device or
loses saved data. The first three give a wrong answer with no warning, but each needs a proxy or bad
timing. The code hasn't changed, so the two bugs above are still open.

### Bugs
**1. If a page's stream opens but carries nothing, the page stays stale and never says so.**
- Input: put a proxy in front of the tracker that passes a reply's headers on at once, and its body
  only in blocks of 4 KB or at its end, whatever `x-accel-buffering` says. Through it, open
  `/devices/valve-1` and `/` while valve-1 is flashing. Then detach valve-1.
- Right answer: the pages show the detach, or say within about a minute that they may be out of date.
  That's rule 10 in NOTES.md, and its line on a page that has lost touch.
- What it did: after ten minutes on the pages' clock, both still showed valve-1 as flashing, and
  its own said "attached". Neither had refreshed once, or ever shown the notice. A page that was
  opened without the proxy showed the rollback. This was in test/browser.mjs, with a proxy of my own.

**2. If its file is replaced as it runs, publish.sh can publish an image that never existed.**
- Input: run `./publish.sh valve 1.0.0 fw.bin` just as a new build is renamed over fw.bin. I swapped
  a file of 100,000 bytes with one of 120,000 every 20 ms, and 12 of 100 runs were hit. So the window
  is only a few milliseconds.
- Right answer: publish the old file or the new one, or fail and publish nothing. A release can't be
  corrected.
- What it did: it published the size of one file with the SHA-256 of the other, and exited with 0.
  That became the model's target, though no flash of it can be verified. Flashing either file got
  `not_released`, and publishing either as 1.0.0 got `version_taken`.

**3. If `URL` redirects, publish.sh succeeds and has published nothing.**
- Input: `URL=http://127.0.0.1:8081 ./publish.sh valve 1.0.0 fw.bin`, where that address answers 308
  with the tracker's, as a proxy does that sends http on to https.
- Right answer: publish the file, or fail. README.md says that it publishes its file's image, and
  fails if that's refused.
- What it did: it printed an empty line and exited with 0, and the model had no releases. With that
  `URL`, flash.sh says that an idle device is flashing another image, as in bug 2 above.

**4. A write that's repeated from another address doesn't get its first reply.**
- Input: start a flash with `Idempotency-Key: a` from 127.0.0.1, and send the same request from
  127.0.0.2, as a laptop would that lost the reply when it changed networks. A detach does the same.
- Right answer: the first reply. README.md promises it for any repeat within a day, and its two
  exceptions don't include this. It may be README.md that should change.
- What it did: it answered 409 `unsure`, which README.md doesn't list, and changed nothing.

**5. flash.sh can't send a file whose name begins with `-`, and leaves the device flashing.**
- Input: `./flash.sh valve-1 1.0.0 -fw.bin`, with valve-1 idle and `abcdef` in that file.
- Right answer: flash it, or refuse it and change nothing. publish.sh takes such a name.
- What it did: it started the flash, and exited with 1 and "a chunk can't be empty". valve-1 stayed
  `flashing`, until a run with `./-fw.bin` finished that flash.

### For the owner to decide
- **/healthz says `ok` while nothing can be saved.** The review above saw that with full memory. It's
  also so once the data folder is removed, moved or replaced, when even a detach gets 503.
- **If the whole data folder is gone, the tracker starts with an empty bus,** and only its log warns.
  Every device then gets 404. `DATA_THERE=1` would stop that, but README.md doesn't mention it.
- **A bad `CHUNK_SIZE` or `PAUSE` is noticed only once the flash has started,** as with `64K`, `0` or
  `065536`. Another run resumes it, but a flash that a detach had cut off can't then be continued.

### What I tried, and found right
- 600 uploads that stalled in mid-chunk, and then 200 callers sending 1 MiB chunks, with 64M and 1G of
  memory. No detach took over 0.4 s. A stalled chunk that arrived after a detach and a continue was
  refused.
- The data folder reached through a link, and replaced by a copy while in use, whole or file by file.
  Writes were then refused, and a restart had all that was acknowledged.
- A limit on the size of the server's files. Writes got 507 and changed nothing, even detaches, and
  worked again once it was lifted. That isn't a full disk, which I didn't try either.
- 10,000 models with releases, 500 withdrawals from 16 callers, and 60,000 releases of one model. Each
  page and list took under 0.2 s.
- Binary chunks under six content types, a key reused with another offset, body or device, and times
  that fall on a whole second.
- Both scripts with a link, a folder, an empty file and a missing one.
