// Tests that an open page follows its devices. live.sh starts the server, and runs this.
import assert from "node:assert/strict";
import { get } from "node:http";
import { setTimeout as sleep } from "node:timers/promises";
import { imageOf, post, publish, register, sendChunk, server, startFlash } from "./helpers/api.mjs";
import { open } from "./helpers/browser.mjs";
import { serve, until } from "./helpers/common.mjs";

// Registers a device, and starts a flash of "abcd" that takes a byte at a time.
async function addFlashingDevice(id) {
  await register(id);
  await startFlash(id, imageOf("abcd", "1.0.0"));
}

const sendByte = (id, at) => sendChunk(id, { number: 1, chunks: at, received: at }, "abcd"[at]);

// Runs `check` on a page, once the refresh that its stream begins with is over.
async function test(title, path, check) {
  console.log(title);
  const tab = await open(server + path);
  await until(() => tab.refreshCount > 0);
  await check(tab);
  await until(() => !tab.isWarning());
  tab.setHidden(true);
}

await addFlashingDevice("moving");
await test("a device's page follows a transfer and its rollback", "/devices/moving", async (tab) => {
  for (const at of [0, 1, 2]) {
    await sendByte("moving", at);
    await until(() => tab.shows(`${at + 1} of 4 bytes`));
  }
  await post("moving", "detach");
  await until(() => tab.shows("Rolled back to no firmware: detached"));
});

await test("the bus's page follows a transfer, and keeps its filter", "/?only_old=true", async (tab) => {
  await addFlashingDevice("listed");
  for (const at of [0, 1, 2, 3]) {
    await until(() => tab.shows(`Flashing 1.0.0: ${at * 25}%`));
    await sendByte("listed", at);
  }
  await until(() => tab.shows("1 of 2 devices") && !tab.shows("listed"));
});

await addFlashingDevice("slow");
await test("a change during a slow fetch is shown after it", "/devices/slow", async (tab) => {
  const held = [];
  tab.network = async (...args) => {
    const response = await fetch(...args);
    await new Promise((release) => held.push(release));
    return response;
  };
  await sendByte("slow", 0);
  await until(() => held.length === 1);

  // A second fetch now could overtake the first, and then be replaced by it.
  const heard = tab.eventCount;
  await sendByte("slow", 1);
  await until(() => tab.eventCount > heard);
  await sleep(200);
  assert.equal(held.length, 1);

  tab.network = fetch;
  held[0]();
  await until(() => tab.shows("2 of 4 bytes"));
});

const failures = {
  unreachable: () => Promise.reject(new TypeError("failed to fetch")),
  refused: async () => new Response("try later", { status: 503 }),
};

for (const [id, failure] of Object.entries(failures)) {
  await addFlashingDevice(id);
  await test(`a page warns while it's ${id}, and then catches up`, `/devices/${id}`, async (tab) => {
    tab.network = failure;
    await sendByte(id, 0);
    await until(() => tab.isWarning());
    assert(tab.shows("0 of 4 bytes"));
    tab.network = fetch;
    await until(() => tab.shows("1 of 4 bytes") && !tab.isWarning());

    // This time the stream breaks too, and so does the first try to open it again.
    let tries = 0;
    tab.network = () => (tries++, failure());
    for (const stream of tab.streams) stream.cut();
    await until(() => tab.isWarning() && tries > 0);
    await sendByte(id, 1);
    tab.network = fetch;
    await until(() => tab.shows("2 of 4 bytes"));
    assert.equal(tab.streams.size, 1);
  });
}

// A request on a connection that has died without closing. It ends only if its caller gives up.
const noAnswer = (signal) =>
  new Promise((_, reject) => signal?.addEventListener("abort", () => reject(signal.reason)));

await addFlashingDevice("unanswered");
await test("a fetch that's never answered is tried again", "/devices/unanswered", async (tab) => {
  let tries = 0;
  tab.network = (_, { signal }) => (tries++, noAnswer(signal));
  await sendByte("unanswered", 0);
  await until(() => tries > 0);
  tab.network = fetch;
  await post("unanswered", "detach");
  tab.skip(30_000);
  await until(() => tab.shows("Rolled back to no firmware: detached"));
});

// Whichever of a page's connections go silent, it warns within a minute, and later catches up.
for (const silent of [["fetch"], ["stream"], ["fetch", "stream"]]) {
  const id = `silent-${silent.join("-")}`;
  await addFlashingDevice(id);
  await test(`a page outlasts a silent ${silent.join(" and ")}`, `/devices/${id}`, async (tab) => {
    let tries = 0;
    tab.network = (url, options) => {
      const kind = url.endsWith("/events") ? "stream" : "fetch";
      return silent.includes(kind) ? (tries++, noAnswer(options.signal)) : fetch(url, options);
    };
    if (silent.includes("stream")) for (const stream of tab.streams) stream.isSilent = true;
    await sendByte(id, 0);
    if (!silent.includes("stream")) await until(() => tries > 0);
    for (const _ of [1, 2]) tab.skip(30_000);
    await until(() => tab.isWarning());

    tab.network = fetch;
    tab.skip(30_000);
    await until(() => tab.shows("1 of 4 bytes") && !tab.isWarning());
    await sendByte(id, 1);
    await until(() => tab.shows("2 of 4 bytes"));
    assert.equal(tab.streams.size, 1);
  });
}

await addFlashingDevice("quiet");
await test("a page whose device is quiet is left as it is", "/devices/quiet", async (tab) => {
  for (const count of [2, 3, 4]) {
    tab.skip(30_000);
    assert(!tab.isWarning());
    await until(() => tab.refreshCount === count);
    assert(!tab.isWarning() && !tab.isRedrawn() && tab.streams.size === 1);
  }
});

await addFlashingDevice("hidden");
await test("a hidden tab gives up its stream, and catches up", "/devices/hidden", async (tab) => {
  tab.setHidden(true);
  tab.skip(30_000);
  assert(tab.streams.size === 0 && !tab.isWarning());
  await sendByte("hidden", 0);
  tab.setHidden(false);
  await until(() => tab.shows("1 of 4 bytes"));
});

// This proxy passes a reply's headers on at once, and its body in blocks of 4 KB or at its end.
let blockSize = 4096;
const proxy = await serve((request, response) => {
  const upstream = get(server + request.url, (reply) => {
    response.writeHead(reply.statusCode, reply.headers).flushHeaders();
    const held = [];
    reply.on("data", (data) => {
      held.push(data);
      if (Buffer.concat(held).length >= blockSize) response.write(Buffer.concat(held.splice(0)));
    });
    reply.on("end", () => response.end(Buffer.concat(held)));
  });
  upstream.on("error", () => response.destroy());
  response.on("close", () => upstream.destroy());
});

console.log("behind a proxy that holds its stream back, a page warns until it has caught up");
const image = imageOf("abcdef", "1.0.0");
await register("valve-1");
await publish(image);
await startFlash("valve-1", image);
const paths = ["/devices/valve-1", "/", "/models/valve"];
const held = await Promise.all(paths.map((path) => open(proxy + path)));
const direct = await Promise.all(paths.map((path) => open(server + path)));
await until(() => direct.every((tab) => tab.refreshCount > 0));
await post("valve-1", "detach");

const content = (tab) => tab.document.querySelector("main").innerHTML;
const isOpen = (tab) => [...tab.streams].some((stream) => stream.readyState === 1);
const fresh = await Promise.all(paths.map((path) => open(server + path)));
for (const tab of fresh) tab.setHidden(true);
const isCurrent = (tab, at) => content(tab) === content(fresh[at]);

// Each new stream brings one refresh, which a good connection makes before the clock moves on.
let counts = direct.map(() => 0);

for (let seconds = 10; seconds <= 600; seconds += 10) {
  await until(() => held.every(isOpen));
  await until(() => direct.every((tab, at) => isCurrent(tab, at) && tab.refreshCount > counts[at]));
  if (seconds % 30 === 0) counts = direct.map((tab) => tab.refreshCount);
  for (const tab of [...held, ...direct]) tab.skip(10_000);
  assert(!direct.some((tab) => tab.isWarning()), `a good connection has a notice at ${seconds} s`);
  const isHonest = held.every((tab, at) => isCurrent(tab, at) || tab.isWarning());
  assert(seconds < 70 || isHonest, `a page is out of date with no notice at ${seconds} s`);
}

await until(() => held.every(isOpen));
blockSize = 0;
for (const tab of held) tab.skip(30_000);
await until(() => held.every((tab, at) => isCurrent(tab, at) && !tab.isWarning()));
for (const tab of [...held, ...direct]) tab.setHidden(true);
