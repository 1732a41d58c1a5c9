# Bus Firmware Flash Tracker

This is an HTTP service for technicians who update the firmware of devices on a simulated field bus.
They send an image to a device in numbered chunks, which is called a flash, and the tracker records
each chunk as it arrives. The device takes the image only once all of it has arrived and its checksum
matches. If the device is unplugged before that, it stays on its last verified image, and the flash
can be continued once it's plugged in again.

Each device has a live page with its image, its flash in progress and its history. A supervisor has a
page that shows which devices are on old firmware, and one for each model's releases.

**There are no accounts, so anyone who can reach the tracker can flash or detach any device, and
publish or withdraw any release.**

## Running it

You need `stet` to build the tracker. The two commands, publish.sh and flash.sh, need a POSIX shell,
curl 7.82 or later, sed, grep and the GNU coreutils, such as sha256sum. Run this in the project's
folder, and leave it running:

    stet build
    tmp/main

This example needs a tracker with no data yet. In a second terminal in the same folder, register a
valve, and publish a file as the firmware for its model:

    curl 127.0.0.1:8080/api/devices --json '{"id": "valve-1", "model": "valve"}'
    head -c 1000000 /dev/urandom > tmp/firmware.bin
    ./publish.sh valve 1.0.0 tmp/firmware.bin

Open http://127.0.0.1:8080/devices/valve-1 to watch. Then start a slow flash, and unplug the valve in
the middle of it. flash.sh stops with `not_in_progress`, and the page shows the rollback.

    PAUSE=1 ./flash.sh valve-1 1.0.0 tmp/firmware.bin &
    sleep 5; curl -X POST 127.0.0.1:8080/api/devices/valve-1/detach; wait

Plug the valve in again, and continue flash 1. That starts flash 2 with the bytes that had arrived,
so flash.sh sends only the rest.

    curl -X POST 127.0.0.1:8080/api/devices/valve-1/attach
    curl -X POST 127.0.0.1:8080/api/devices/valve-1/flashes/1/continue
    ./flash.sh valve-1 1.0.0 tmp/firmware.bin

The last line that it prints ends with `"outcome":"verified"}`. The bus's page, at
http://127.0.0.1:8080/, now shows the valve as up to date, and http://127.0.0.1:8080/models/valve
shows the release.

### Settings

These are all environment variables.

| Setting | Read by | What it does |
|-|-|-|
| `HOST`, `PORT` | the tracker | They say where it listens, which is 127.0.0.1:8080 by default. |
| `HOSTS` | the tracker | It lists the names that the tracker is called by, as in `HOSTS=tracker.example.com`. Once it's set, a request for any other name with a dot gets 421. That stops another site's pages from reaching the tracker under a name of their own. |
| `DATA` | the tracker | It names the data folder, which is data/ by default. |
| `DATA_THERE` | the tracker | If it's 1, the tracker refuses to start without its data. |
| `STET_MEMORY` | the tracker | It limits memory, as in `STET_MEMORY=2G`. The default is the container's or the machine's. |
| `URL` | both commands | It's the tracker's address, which is http://127.0.0.1:8080 by default. |
| `CHUNK_SIZE` | flash.sh | It's the bytes in each chunk, as a plain number from 1 to 1048576. The default is 65536. |
| `PAUSE` | flash.sh | It's the seconds to wait before each chunk. The default is 0. |

### The two commands

Both need client.sh beside them, and take only a regular file. They follow no redirect, and exit with
1 if anything but the tracker answers, such as a sign-in page.

If flash.sh is interrupted, run the same command again, and it resumes the flash. If the device is in
the middle of another image, it changes nothing, prints a command that would cancel that, and exits
with 1. A flash outlasts a restart of the tracker and never times out. To spot an abandoned one, look
at the time of its last chunk, on the device's page or the bus's.

**After a detach, continue the flash before you run flash.sh.** It never continues one itself. It would
start a new flash from the first byte, and the one that was cut off then can't be continued.

## Releases

Until a model has a release, its devices take any image. After that they take only its releases. If
a release turns out to be bad, withdraw it, which rolls back its flashes in progress. A device that's
already on it keeps it.

**Neither publishing nor withdrawing can be undone.** A version can't be used again, and a model whose
releases are all withdrawn still takes no other image.

A model's target is its highest release that isn't withdrawn, and each of its devices has a `standing`:

| `standing` | The device is on |
|-|-|
| `up_to_date` | the target |
| `old` | a lower release that isn't withdrawn |
| `withdrawn` | a withdrawn release |
| `unreleased` | any other image |
| `missing` | no firmware |

**For a model with no releases, only versions are compared.** A device that has firmware is then `old`
if another of its model is on a higher version, and is otherwise `up_to_date`. So two different images
with one version can both be up to date.

## The API

| Request | What it does |
|-|-|
| `POST /api/devices` | Registers `{"id", "model"}` as an attached device with no firmware |
| `GET /api/devices` | Lists the devices, each with `standing`, `newest` and `is_old`. `?only_old=true` lists just those that aren't up to date |
| `GET /api/devices/ID` | Returns a device's `status`, its `image` and its `flash` in progress |
| `POST /api/devices/ID/detach` | Unplugs it, and rolls back any flash in progress |
| `POST /api/devices/ID/attach` | Plugs it in again |
| `POST /api/devices/ID/flashes` | Starts a flash of `{"version", "size", "sha256"}`, and returns it with its `number` |
| `PUT /api/devices/ID/flashes/NUMBER/chunks/N?offset=BYTES` | Sends chunk N, counting from 0, as a raw body of up to 1 MiB |
| `GET /api/devices/ID/flashes/NUMBER` | Returns a flash. Its `chunks` and `received` are the next chunk's N and offset |
| `POST /api/devices/ID/flashes/NUMBER/cancel` | Gives a flash up, and rolls it back |
| `POST /api/devices/ID/flashes/NUMBER/continue` | If a detach cut off the device's latest flash, starts a new one with its image, `chunks` and `received`, and returns that |
| `POST /api/models/MODEL/releases` | Publishes `{"version", "size", "sha256"}`, and returns `{"model", "image", "published", "withdrawn"}` |
| `GET /api/models/MODEL/releases` | Returns the `target`'s version, and the `releases`, highest first |
| `POST /api/models/MODEL/releases/VERSION/withdraw` | Withdraws a release, and rolls back its flashes. A repeat changes nothing |

A device's `is_old` is true unless it's `up_to_date`. Its `newest` is its model's target, or with no
releases, the highest version that any device of that model is on.

The last chunk ends the flash, and gets 200 even if the checksum is wrong, so **read its `outcome`.**
That's null while a flash is in progress, and then `verified`, `checksum_mismatch`, `detached`,
`canceled` or `withdrawn`. A refused request changes nothing, and its `error` says why:
`out_of_order`, `past_end`, `already_flashing`, `not_in_progress`, `detached`, `cannot_continue`,
`not_released`, `withdrawn`, `id_taken` or `version_taken` with 409, or `empty_chunk` with 400.
A flash can't be continued if its model's releases wouldn't let it start now.

A flash's `last_chunk` is the time when its latest chunk was accepted. It's null until the flash
takes a chunk itself, even if it continues another.

A write that's repeated within a day, with the same `Idempotency-Key` header, gets its first reply
again. It runs again if it was refused, or if it was a detach made while the store was full. A repeat
from another address changes nothing, and gets 409 `unsure`.

## Limits

- **Nothing makes a backup.** With its data folder gone, the tracker starts with an empty bus, unless
  `DATA_THERE=1` is set. A data file that's cut short can open as an earlier state.
- /healthz says `ok` even while nothing can be saved.
- The bus holds 10,000 devices, and one more gets 409 `conflict`.
- flash.sh notices a bad `CHUNK_SIZE` or `PAUSE`, or a file that grows or shrinks in place, only once
  its flash has started. That can leave the device flashing, and an earlier flash that was cut off
  can't then be continued.
- Neither command can tell a file that's still being written from a finished one, so each would use
  just the part that's there. Write a build under another name, and rename it when it's done. That's
  safe at any moment, since each command takes its size and its checksum from one read of the file.

### Memory, and a full store

Everything is kept in memory as well as on disk. A flash takes about 400 bytes for good, whatever its
size, since the history is never trimmed. An idempotency key takes about 850 bytes for a day, and keys
have no quota. So 200,000 chunks with keys take about 170 MB. flash.sh sends no keys.

Once three quarters of `STET_MEMORY` is in use, or the disk is full, writes that add data get 507 and
change nothing. With memory full, a large bus's page and list can get 503 too, though a device's
page still works. Writes work again as keys expire, or after a restart with a higher limit.

A full store keeps a reserve for detaches. **On a full disk it holds about 1,500 in mid-flash,** or
from 1,200 to over 2,000 in trials. With 256M of memory full it held 9,000. Past that, a detach gets
507 and has to be sent again. The reserve isn't for withdrawals, so **one that gets 507 has stopped
nothing,** and has to be sent again too.

## What's proved, and what's only tested

Run `stet prove --thorough`, and then `stet test --thorough --scripts`. The tests of the pages' script,
and of answers that aren't the tracker's, are skipped unless Node.js 20 or later is installed as `nodejs`.

**These are proved of a device and its model, for every input:**
- A flash in progress accepts a chunk exactly when it has the next number, starts where the previous
  one ended, isn't empty, and stays within the declared size. A refused chunk changes nothing.
- A flash replaces its device's image exactly when all of its bytes have arrived and their SHA-256 is
  the declared one. That includes the bytes from before each detach.
- A detach, a cancel or a withdrawal of its image ends a flash, and the device keeps the image it had.
- A device lets a flash start exactly when it's attached and has none in progress. It lets one be
  continued exactly when one could start, and that flash is its latest and was ended by a detach.
  Finding that flash in the history is only tested.
- A model allows a flash exactly when it has no releases, or the version, size and checksum are those
  of a release that isn't withdrawn.
- If a model has releases, its target and each device's `standing` are as described above. If it has
  none, `is_old` is true exactly when a device has no firmware or another of its model is on a higher
  version. `is_old` in the first case, and `standing` in the second, are only tested.

**These are proved of what any route saves, and are also checked at every save:**
- No device or release is ever removed. A device keeps its model, and a release changes only by being
  withdrawn, once.
- A device's image changes only to a verified one, and a verified one is always put on it.
- Flashes are numbered as they start. Each begins with no bytes, or else with just those of its
  device's latest flash, which a detach cut off. Its `last_chunk` changes only when it takes a chunk,
  and is then the time of that.
- The save that ends a flash puts it in the history, with its true outcome and time. No entry is added
  in any other way, or is ever edited or removed.
- Once a model has a release, its devices start or continue flashes only of its releases. A withdrawal
  ends all of that release's flashes, and no more start. That last proof begins from a store with no
  releases.
- Each change to a device or a release is counted, so that open pages can be told of it.

It's also proved that, in a store that began empty, the history has just the flashes that have ended,
and every device is on the last image that its history has as verified. Nothing checks these two as the
tracker runs, so data from an earlier build is taken on trust.

The proofs are about calls that don't panic, and assume that Stet's libraries, such as the store,
work as they say.

**These are only tested:**
- Each route reads its request, passes it on and gives the right reply, and the pages say the right
  things. The limits on names, images, chunks and devices are checked as the tracker runs.
- Requests that race keep the rules, and a repeated write counts once. What was acknowledged survives
  a crash, a power loss or a failing disk, and data from earlier builds opens.
- A full store records a detach while its reserve lasts, and a withdrawal is saved whole or not at all.
- flash.sh succeeds only if its own image is verified, and publish.sh only if its release is published.
  They know the tracker by its replies, so an exact imitation would pass.
- An open page follows each change, keeps the reader's focus and selection, and says so if it may be
  out of date. That's tested with a stand-in for the browser, and never in a real one.
