// Tests that a page is never out of date for much over a minute without saying so, whatever its
// connection and its reader do. The page and its script are the server's, and the rest is simulated a
// second at a time. live.sh runs this.
import assert from "node:assert/strict";
import { setImmediate as settle } from "node:timers/promises";
import { server } from "./helpers/api.mjs";
import { makeClock, open } from "./helpers/browser.mjs";
import { drawer } from "./helpers/common.mjs";

// How many seconds late each of these arrives. A request can be refused instead.
const goodLink = { headers: 0, events: 0, page: 0 };

function drawLink(draw) {
  const delay = () => draw(0, 0, 0, 3, 15, 29, 45, Infinity);
  return { headers: draw(0, 0, delay(), "refused"), events: delay(), page: draw(delay(), delay(), "refused") };
}

// Returns a tab, and the world that it's in. Its page shows how many changes there have been.
async function simulate() {
  const clock = makeClock(0);
  const streams = new Set();
  const changes = []; // the time of each
  const world = { now: 0, link: goodLink };
  const after = (seconds, action) => (seconds > 0 ? clock.setTimeout(action, seconds * 1000) : action());

  const answer = (delay, signal, respond) =>
    new Promise((resolve, reject) => {
      signal.addEventListener("abort", () => reject(signal.reason));
      if (delay === "refused") resolve(new Response("", { status: 503 }));
      else after(delay, () => signal.aborted || resolve(respond()));
    });

  function announce(stream) {
    const event = Buffer.from("event: changed\ndata: 1\n\n");
    after(world.link.events, () => streams.has(stream) && stream.enqueue(event));
  }

  function openStream(signal) {
    const start = (stream) => {
      streams.add(stream);
      signal.addEventListener("abort", () => streams.delete(stream) && stream.error(signal.reason));
      announce(stream);
    };
    return new Response(new ReadableStream({ start }), { headers: { "content-type": "text/event-stream" } });
  }

  function network(url, { signal }) {
    if (url.endsWith("/events")) return answer(world.link.headers, signal, () => openStream(signal));
    const page = `<main>${changes.length}</main>`;
    return answer(world.link.page, signal, () => new Response(page));
  }

  const tab = await open(`${server}/models/simulated`, network, clock);
  const shownChanges = () => Number(tab.document.querySelector("main").textContent) || 0;

  world.change = () => (changes.push(world.now), streams.forEach(announce));
  world.secondsOutOfDate = () => world.now - (changes[shownChanges()] ?? world.now);
  world.tick = async () => {
    await settle();
    world.now++;
    clock.skip(1000);
    await settle();
  };
  return [tab, world];
}

async function wait(world, seconds) {
  for (let left = seconds; left > 0; left--) await world.tick();
}

// Runs for ten minutes, with a bus that's busy or quiet and a reader who stays or only glances at
// the tab. After each second, `check` gets how long it's been since the reader last came back.
async function live(tab, world, draw, check) {
  const oneIn = (count) => draw(...Array(count).keys()) === 0;
  const [changeEvery, leaveEvery, returnEvery] = [draw(2, 40, 200), draw(8, 25, 500), draw(5, 90)];
  let returned = -Infinity;
  for (let left = 600; left > 0; left--) {
    if (oneIn(changeEvery)) world.change();
    if (oneIn(tab.document.hidden ? returnEvery : leaveEvery)) {
      tab.setHidden(!tab.document.hidden);
      returned = world.now;
    }
    await world.tick();
    check(world.now - returned, oneIn);
  }
}

console.log("a page that's out of date says so, and catches up once it can");
for (let seed = 0; seed < 150; seed++) {
  const draw = drawer(seed);
  const [tab, world] = await simulate();
  await live(tab, world, draw, (sinceReturn, oneIn) => {
    // A tab that was hidden gets a few seconds to catch up.
    const isExcused = tab.document.hidden || sinceReturn <= 5 || tab.isWarning();
    const late = world.secondsOutOfDate();
    assert(isExcused || late <= 65, `seed ${seed}: ${late} s out of date, with no notice`);
    if (oneIn(60)) world.link = drawLink(draw);
    if (oneIn(300)) for (const stream of tab.streams) stream.cut();
  });

  world.link = goodLink;
  if (tab.document.hidden) tab.setHidden(false);
  await wait(world, 70);
  assert(world.secondsOutOfDate() === 0 && !tab.isWarning(), `seed ${seed}: it never caught up`);
}

console.log("a page with a good connection keeps up, and never has the notice");
for (let seed = 0; seed < 30; seed++) {
  const [tab, world] = await simulate();
  await live(tab, world, drawer(seed), () => {
    assert(!tab.isWarning(), `seed ${seed}: it has the notice`);
    assert(tab.document.hidden || world.secondsOutOfDate() <= 1, `seed ${seed}: it fell behind`);
  });
}

console.log("a reader who only ever glances at a page is warned too");
{
  const [tab, world] = await simulate();
  await wait(world, 1);
  world.link = { ...goodLink, events: Infinity };
  world.change();
  for (let glance = 0; glance < 20; glance++) {
    tab.setHidden(true);
    await wait(world, 2);
    tab.setHidden(false);
    await wait(world, 2);
  }
  assert(tab.isWarning());
}

console.log("a slow fetch from before a break in the stream doesn't take the notice away");
for (const events of [0, Infinity]) {
  const [tab, world] = await simulate();
  await wait(world, 2);
  world.link = { ...goodLink, page: 20 };
  world.change();
  await wait(world, 1);
  world.link = { ...world.link, events };
  for (const stream of tab.streams) stream.cut();
  world.change();
  for (let left = 60; left > 0; left--) {
    await world.tick();
    assert(tab.isWarning() || world.secondsOutOfDate() === 0, `it has no notice at ${world.now} s`);
  }
}
