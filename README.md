# Bus Firmware Flash Tracker

An HTTP service that tracks chunked firmware transfers to the devices on a simulated field bus.
Each device has a live page with its image, its flash in progress and its history, and a supervisor
has one that shows which devices are on old firmware, and one for each model's releases. A device
that's unplugged during a flash goes back to its last verified image, and the flash can be continued
once it's plugged in again.

## Running it

    stet build
    tmp/main

It listens on 127.0.0.1:8080 and saves its data in data/. Set `HOST`, `PORT` or `DATA` to change
those. **There are no accounts, so anyone who can reach it can flash or detach any device, and
publish or withdraw any release.**

Register a device, open http://127.0.0.1:8080/devices/valve-1, and watch a file being flashed to it.
The whole bus is at http://127.0.0.1:8080/.

    curl 127.0.0.1:8080/api/devices --json '{"id": "valve-1", "model": "valve"}'
    head -c 1000000 /dev/urandom > /tmp/firmware.bin
    PAUSE=0.3 ./flash.sh valve-1 1.0.0 /tmp/firmware.bin

Then unplug it in the middle of the next flash, which leaves it on 1.0.0:

    PAUSE=0.3 ./flash.sh valve-1 1.1.0 /tmp/firmware.bin &
    sleep 2; curl -X POST 127.0.0.1:8080/api/devices/valve-1/detach

Plug it in again and continue that flash, so that only the rest has to be sent. **Continue it before
you run flash.sh,** which otherwise starts a new flash from the first byte.

    curl -X POST 127.0.0.1:8080/api/devices/valve-1/attach
    curl -X POST 127.0.0.1:8080/api/devices/valve-1/flashes/2/continue
    ./flash.sh valve-1 1.1.0 /tmp/firmware.bin

If flash.sh is interrupted, run the same command again, and it resumes the flash. If the device is
in the middle of another image, it changes nothing, and prints a command that would cancel that.
A flash never times out, so to spot an abandoned one, look at the time of its last chunk on either
page.

flash.sh and publish.sh call the tracker at `URL`, which is http://127.0.0.1:8080 unless you set it.
They follow no redirect, and exit with 1 if anything else answers there, such as a sign-in page.
Both need client.sh beside them, and take only a regular file.

**They can't tell a file that's still being written from a finished one,** and would publish or flash
just the part that's there. So write a build under another name, and rename it when it's done. That's
safe at any moment, since each command takes its size and its checksum from one read of the file.

## Releases

Publish a file for a model, and follow its rollout at http://127.0.0.1:8080/models/valve. If it turns
out to be bad, withdraw it, which rolls back its flashes. A device that's already on it keeps it.

    ./publish.sh valve 1.0.0 /tmp/firmware.bin
    curl -X POST 127.0.0.1:8080/api/models/valve/releases/1.0.0/withdraw

**Neither can be undone.** A version can't be used again, and once a model has a release, even a
withdrawn one, its devices take no other images. Its target is its highest release that isn't
withdrawn, and each of its devices has a `standing`:

| `standing` | The device is on |
|-|-|
| `up_to_date` | the target |
| `old` | a lower release that isn't withdrawn |
| `withdrawn` | a withdrawn release |
| `unreleased` | any other image |
| `missing` | no firmware |

**For a model with no releases, "Up to date" compares only versions,** with the highest that any of
its devices is on. Two different images with one version both count.

## The API

| Request | What it does |
|-|-|
| `POST /api/devices` | Registers `{"id", "model"}` as an attached device with no firmware |
| `GET /api/devices` | Lists the devices, each with `standing`, `newest` and `is_old`. `?only_old=true` lists just those that aren't up to date |
| `GET /api/devices/ID` | Returns a device's `status`, its `image` and its `flash` in progress |
| `POST /api/devices/ID/detach` | Unplugs it, and rolls back any flash in progress |
| `POST /api/devices/ID/attach` | Plugs it in again |
| `POST /api/devices/ID/flashes` | Starts a flash of `{"version", "size", "sha256"}`, and returns it with its `number` |
| `PUT /api/devices/ID/flashes/NUMBER/chunks/N?offset=BYTES` | Sends chunk N, counting from 0, as a raw body of up to 1 MiB |
| `GET /api/devices/ID/flashes/NUMBER` | Returns a flash. Its `chunks` and `received` are the next chunk's N and offset |
| `POST /api/devices/ID/flashes/NUMBER/cancel` | Gives a flash up, and rolls it back |
| `POST /api/devices/ID/flashes/NUMBER/continue` | If a detach cut off the device's latest flash, starts a new one with its image, `chunks` and `received`, and returns that |
| `POST /api/models/MODEL/releases` | Publishes `{"version", "size", "sha256"}`, and returns `{"model", "image", "published", "withdrawn"}` |
| `GET /api/models/MODEL/releases` | Returns the `target`'s version, and the `releases`, highest first |
| `POST /api/models/MODEL/releases/VERSION/withdraw` | Withdraws a release, and rolls back its flashes. A repeat changes nothing |

The last chunk ends the flash, and gets 200 even if the checksum is wrong, so **read its `outcome`.**
That's null while a flash is in progress, and then `verified`, `checksum_mismatch`, `detached`,
`canceled` or `withdrawn`. A refused request changes nothing, and its `error` says why:
`out_of_order`, `past_end`, `already_flashing`, `not_in_progress`, `detached`, `cannot_continue`,
`not_released`, `withdrawn`, `id_taken` or `version_taken` with 409, or `empty_chunk` with 400.
A flash can't be continued if its model's releases wouldn't let it start now.

A flash's `last_chunk` is the time when its latest chunk was accepted. It's null until the flash
takes a chunk itself, even if it continues another.

A write that's repeated within a day, with the same `Idempotency-Key` header, gets its first reply
again. It runs again if it was refused, or if it was a detach made while the store was full. A repeat
from another address changes nothing, and gets 409 `unsure`.

## Memory, and a full store

Everything is kept in memory as well as on disk. The limit is `STET_MEMORY`, as in `STET_MEMORY=2G`,
or else the container's or the machine's memory.

- **A flash takes about 400 bytes, for good,** whatever its size. The history is never trimmed.
- **An idempotency key takes about 850 bytes, for a day,** and keys have no quota. So 200,000 chunks
  with keys take about 170 MB. flash.sh sends none.

Once three quarters of the limit is in use, or the disk is full, writes that add data get 507 and
change nothing. With memory full, a large bus's page and list can get 503 too, though a device's
page still works. Writes work again as keys expire, or after a restart with a higher limit.

A full store keeps a reserve for detaches. **On a full disk it holds about 1,500 in mid-flash,** or
from 1,200 to over 2,000 in trials. With 256M of memory full it held 9,000. Past that, a detach gets
507 and has to be sent again. The reserve isn't for withdrawals, so **one that gets 507 has stopped
nothing,** and has to be sent again too.

## What's proved, and what's tested

Run `stet prove --thorough`, and then `stet test --thorough --scripts`.

**Proved of a device, for every input:**
- A flash in progress accepts a chunk exactly when it has the next number, starts where the previous
  one ended, isn't empty, and stays within the declared size. A refused chunk changes nothing.
- A flash starts with no `last_chunk`, and each chunk that it accepts sets that to the chunk's time.
- A flash replaces its device's image exactly when all of its bytes have arrived, and the SHA-256 of
  its chunks, joined in order, is the declared one. A continued flash's chunks include those from
  before each detach.
- A detach, a cancel or a withdrawal of the image being flashed ends the flash, and leaves the device
  on the image that it had.
- A device lets a flash start exactly when it's attached and has none in progress.
- It lets a flash be continued exactly when one could start, and that flash is its latest and was
  ended by a detach. Finding that flash in the history is only tested. Its model's releases can still
  refuse a start or a continue, as below.
- A continued flash has the next number, its own start time, and the old one's image, chunks and
  bytes. The device keeps its image.
- A flash that ends gives an entry for the history, with its image, how much of it arrived, its
  outcome, when it started and ended, and the image before it.

**Proved of what any route saves, and also checked at every save:**
- A device is never removed, and keeps its model. Its flashes are numbered from 1, as they start.
- Its image changes only to a verified one, and a verified one is always put on it.
- A flash begins with no bytes, or else with just the image, chunks and bytes of its own device's
  latest flash, which a detach ended.
- A flash in progress keeps its image and its start time, and its counts never go down.
- A flash's `last_chunk` starts as null. It changes only in a save that adds a chunk to it, and is
  then the time of that save. That includes the save that puts it in the history.
- The save that ends a flash puts it in the history, with its true outcome, the time of that save and
  the image before it. No entry is added in any other way, and none is ever edited or removed.
- A release is never removed, and changes only by being withdrawn, once. Its two times are those of
  the saves that published and withdrew it.
- Once a model has a release, its devices start or continue flashes only of its releases.
- A flash ends as `withdrawn` only if its model's release of that very image is withdrawn.
- Withdrawing a release ends all of its flashes in progress as `withdrawn`, and no more start. This
  proof begins from a store that has no releases, such as a new one or one from before they existed.
- Each change to a device or a release is counted, so that open pages can be told of it. That they
  then refresh is only tested.

**Proved of the whole store, from an empty one through any number of saves:**
- Every device is on the last image that its history has as verified, or on none if there's none.
- The history has every flash that has ended, and no others.

Nothing checks these two as the server runs, so data from an earlier build is taken on trust.

**Proved of the bus:**
- Versions are ordered by their first number, then their second, then their third.
- A model's target is its highest release that isn't withdrawn, or none if there's no such release.
- A model allows a flash exactly when it has no releases, or the version, size and checksum are
  those of a release that isn't withdrawn.
- Rolling back a model's flashes of an image ends every one of them, and changes no other device or
  history.
- If a device's model has releases, its `standing` is as in the table above, so it's `up_to_date`
  exactly when it's on the target's image. `newest` is the target. Its `is_old` is only tested.
- If its model has none, `is_old` is true exactly when it has no firmware, or another device of its
  model is on a higher version. `newest` is the highest version that any of them is on. Its
  `standing` is only tested.

The proofs are about calls that don't panic, and assume that Stet's libraries, such as the store,
work as they say. They say nothing of how a request is read, of what a reply or a page shows, or of
flash.sh and publish.sh.

**Only checked at run time, and tested:** that the bus has at most 10,000 devices, and the limits on
names, images and chunks.

**Only tested:**
- That each route accepts a valid request, passes on what it was sent and saves the result, which is
  compared with a plain model.
- How versions and checksums are read, and what the replies and the pages say. That includes the
  order of the releases, and the counts on a model's page.
- That requests which race keep the rules, and that what was acknowledged survives a crash, a power
  loss or a failing disk.
- That a withdrawal rolls back a full bus, all together or not at all, even if the server is killed.
- That a detach is recorded when the disk or memory is full, that repeats don't use up the room for
  it, and that it's refused whole if even that can't be saved.
- That a repeated write counts once and doesn't move `last_chunk`, and that one address may use over
  100,000 keys in a day.
- That flash.sh resumes a flash of its own image, even a continued one, leaves any other alone, and
  succeeds only if its image is verified.
- That publish.sh publishes its file's image, and fails if that's refused.
- That both declare the size and checksum of one build, whenever their file is replaced, and change
  nothing if it isn't a regular file.
- That both work at an address that ends in a slash, and fail and say so if an answer isn't the
  tracker's. They go by its status and its contents, so an exact imitation would pass.
- That data from before there was a `last_chunk`, from before releases, or from before flashes could
  be continued, opens.
- That an open page refreshes as its devices and their releases change, and catches up after a slow
  reply, an outage, a connection that goes silent or being hidden.
- That a page is never out of date for much over a minute without saying so, even behind a proxy that
  holds its stream back, and that one with a good connection has no notice.
- That a refresh leaves a page as a fresh load would be, and keeps each link and word that didn't
  change, with its focus and its selection.

For those last three, test/live.sh and test/in_place.sh run the page's script with a stand-in for the
browser, against the real server and over a simulated connection. They and test/impostor.sh are
skipped if `nodejs` isn't installed. Nothing tests the pages in a real browser.
