// Tests that an open page follows its devices. live.sh starts the server, and runs this.
import assert from "node:assert/strict";
import { get } from "node:http";
import { setTimeout as sleep } from "node:timers/promises";
import { imageOf, post, publish, register, sendChunk, server, startFlash } from "./helpers/api.mjs";
import { serve, until } from "./helpers/common.mjs";
import { closeTabs, content, freshContent, openTab, tabs, visit } from "./helpers/tabs.mjs";

// Registers a device, and starts a flash of "abcd" that takes a byte at a time.
async function addFlashingDevice(id) {
  await register(id);
  await startFlash(id, imageOf("abcd", "1.0.0"));
}

const sendByte = (id, at) => sendChunk(id, { number: 1, chunks: at, received: at }, "abcd"[at]);

// Adds such a device, and opens its page.
async function visitFlashingDevice(id) {
  await addFlashingDevice(id);
  return visit(`/devices/${id}`);
}

// The tests share one server. Each has to leave its pages without a notice.
async function test(title, check) {
  console.log(title);
  await check();
  await until(() => !tabs.some((tab) => tab.isWarning()));
  closeTabs();
}

await test("a device's page follows a transfer and its rollback", async () => {
  const tab = await visitFlashingDevice("moving");
  for (const at of [0, 1, 2]) {
    await sendByte("moving", at);
    await until(() => tab.shows(`${at + 1} of 4 bytes`));
  }
  await post("moving", "detach");
  await until(() => tab.shows("Rolled back to no firmware: detached"));
});

await test("the bus's page follows a transfer, and keeps its filter", async () => {
  const tab = await visit("/?only_old=true");
  await addFlashingDevice("listed");
  for (const at of [0, 1, 2, 3]) {
    await until(() => tab.shows(`Flashing 1.0.0: ${at * 25}%`));
    await sendByte("listed", at);
  }
  await until(() => tab.shows("1 of 2 devices") && !tab.shows("listed"));
});

await test("a change during a slow fetch is shown after it", async () => {
  const tab = await visitFlashingDevice("slow");
  const held = [];
  tab.network = async (...args) => {
    const response = await fetch(...args);
    await new Promise((release) => held.push(release));
    return response;
  };
  await sendByte("slow", 0);
  await until(() => held.length === 1);

  // A second fetch now could overtake the first, and then be replaced by it.
  const heard = tab.eventCount;
  await sendByte("slow", 1);
  await until(() => tab.eventCount > heard);
  await sleep(200);
  assert.equal(held.length, 1);

  tab.network = fetch;
  held[0]();
  await until(() => tab.shows("2 of 4 bytes"));
});

const failures = {
  unreachable: () => Promise.reject(new TypeError("failed to fetch")),
  refused: async () => new Response("try later", { status: 503 }),
};

for (const [id, failure] of Object.entries(failures)) {
  await test(`a page warns while it's ${id}, and then catches up`, async () => {
    const tab = await visitFlashingDevice(id);
    tab.network = failure;
    await sendByte(id, 0);
    await until(() => tab.isWarning());
    assert(tab.shows("0 of 4 bytes"));
    tab.network = fetch;
    await until(() => tab.shows("1 of 4 bytes") && !tab.isWarning());

    // This time the stream breaks too, and so does the first try to open it again.
    let tries = 0;
    tab.network = () => (tries++, failure());
    for (const stream of tab.streams) stream.cut();
    await until(() => tab.isWarning() && tries > 0);
    await sendByte(id, 1);
    tab.network = fetch;
    await until(() => tab.shows("2 of 4 bytes"));
    assert.equal(tab.streams.size, 1);
  });
}

// A request on a connection that has died without closing. It ends only if its caller gives up.
const noAnswer = (signal) =>
  new Promise((_, reject) => signal?.addEventListener("abort", () => reject(signal.reason)));

await test("a fetch that's never answered is tried again", async () => {
  const tab = await visitFlashingDevice("unanswered");
  let tries = 0;
  tab.network = (_, { signal }) => (tries++, noAnswer(signal));
  await sendByte("unanswered", 0);
  await until(() => tries > 0);
  tab.network = fetch;
  await post("unanswered", "detach");
  tab.skip(30_000);
  await until(() => tab.shows("Rolled back to no firmware: detached"));
});

// Whichever of a page's connections go silent, it warns within a minute, and later catches up.
for (const silent of [["fetch"], ["stream"], ["fetch", "stream"]]) {
  const id = `silent-${silent.join("-")}`;
  await test(`a page outlasts a silent ${silent.join(" and ")}`, async () => {
    const tab = await visitFlashingDevice(id);
    let tries = 0;
    tab.network = (url, options) => {
      const kind = url.endsWith("/events") ? "stream" : "fetch";
      return silent.includes(kind) ? (tries++, noAnswer(options.signal)) : fetch(url, options);
    };
    if (silent.includes("stream")) for (const stream of tab.streams) stream.isSilent = true;
    await sendByte(id, 0);
    if (!silent.includes("stream")) await until(() => tries > 0);
    for (const _ of [1, 2]) tab.skip(30_000);
    await until(() => tab.isWarning());

    tab.network = fetch;
    tab.skip(30_000);
    await until(() => tab.shows("1 of 4 bytes") && !tab.isWarning());
    await sendByte(id, 1);
    await until(() => tab.shows("2 of 4 bytes"));
    assert.equal(tab.streams.size, 1);
  });
}

await test("a page whose device is quiet is left as it is", async () => {
  const tab = await visitFlashingDevice("quiet");
  for (const count of [2, 3, 4]) {
    tab.skip(30_000);
    assert(!tab.isWarning());
    await until(() => tab.refreshCount === count);
    assert(!tab.isWarning() && !tab.isRedrawn() && tab.streams.size === 1);
  }
});

await test("a hidden tab gives up its stream, and catches up", async () => {
  const tab = await visitFlashingDevice("hidden");
  tab.setHidden(true);
  tab.skip(30_000);
  assert(tab.streams.size === 0 && !tab.isWarning());
  await sendByte("hidden", 0);
  tab.setHidden(false);
  await until(() => tab.shows("1 of 4 bytes"));
});

// Starts a proxy that passes a reply's headers on at once, and its body in blocks of `blockSize` bytes
// or at its end.
async function startProxy(blockSize) {
  const proxy = { blockSize };
  proxy.address = await serve((request, response) => {
    const upstream = get(server + request.url, (reply) => {
      response.writeHead(reply.statusCode, reply.headers).flushHeaders();
      const held = [];
      reply.on("data", (data) => {
        held.push(data);
        if (Buffer.concat(held).length >= proxy.blockSize) response.write(Buffer.concat(held.splice(0)));
      });
      reply.on("end", () => response.end(Buffer.concat(held)));
    });
    upstream.on("error", () => response.destroy());
    response.on("close", () => upstream.destroy());
  });
  return proxy;
}

// This comes last, since valves can't flash the other tests' image once they have a release.
await test("behind a proxy that holds its stream back, a page warns until it has caught up", async () => {
  const image = imageOf("abcdef", "1.0.0");
  await register("valve-1");
  await publish(image);
  await startFlash("valve-1", image);

  const proxy = await startProxy(4096);
  const paths = ["/devices/valve-1", "/", "/models/valve"];
  const held = await Promise.all(paths.map((path) => openTab(proxy.address + path)));
  const direct = await Promise.all(paths.map(visit));
  await post("valve-1", "detach");

  const fresh = await Promise.all(direct.map(freshContent));
  const isCurrent = (tab, at) => content(tab.document) === fresh[at];
  const isOpen = (tab) => [...tab.streams].some((stream) => stream.readyState === 1);

  // Each new stream brings one refresh, which a good connection makes before the clock moves on.
  let counts = direct.map(() => 0);
  for (let seconds = 10; seconds <= 600; seconds += 10) {
    await until(() => held.every(isOpen));
    await until(() => direct.every((tab, at) => isCurrent(tab, at) && tab.refreshCount > counts[at]));
    if (seconds % 30 === 0) counts = direct.map((tab) => tab.refreshCount);
    for (const tab of tabs) tab.skip(10_000);
    assert(!direct.some((tab) => tab.isWarning()), `a good connection has a notice at ${seconds} s`);
    const isHonest = held.every((tab, at) => isCurrent(tab, at) || tab.isWarning());
    assert(seconds < 70 || isHonest, `a page is out of date with no notice at ${seconds} s`);
  }

  await until(() => held.every(isOpen));
  proxy.blockSize = 0;
  for (const tab of held) tab.skip(30_000);
  await until(() => held.every((tab, at) => isCurrent(tab, at) && !tab.isWarning()));
});
