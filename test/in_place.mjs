// Tests that a refresh leaves in place whatever hasn't changed. in_place.sh runs this.
import assert from "node:assert/strict";
import { spawn } from "node:child_process";
import { once } from "node:events";
import { mkdtempSync } from "node:fs";
import {
  api, imageOf, post, publish, register, releases, sendChunk, server, startFlash, withdraw,
} from "./helpers/api.mjs";
import { drawer, until } from "./helpers/common.mjs";
import { closeTabs, content, freshContent, tabs, visit } from "./helpers/tabs.mjs";

const file = "abcdefghij";
const fileAs = (version) => imageOf(file, version);
const { sha256 } = fileAs("1.0.0");

// Sends the next `count` of these bytes, and returns the flash as it is then.
const send = (id, flash, count, bytes = file) =>
  sendChunk(id, flash, bytes.slice(flash.received, flash.received + count));

const install = async (id, version) => send(id, await startFlash(id, fileAs(version)), file.length);

async function caughtUp(tab) {
  const fresh = await freshContent(tab);
  await until(() => content(tab.document) === fresh);
}

const links = (tab) => tab.document.querySelectorAll("a");
const link = (tab, label) => links(tab).find((it) => it.textContent === label);

// Runs `check` against a new server, which has valve-1, valve-2 and valve-3.
async function test(title, check) {
  const env = { ...process.env, DATA: mkdtempSync("data") };
  const program = spawn(process.env.PROGRAM, { env, stdio: "ignore" });
  const exit = once(program, "exit");
  try {
    await until(() => fetch(`${server}/healthz`).then((reply) => reply.ok, () => false));
    for (const id of ["valve-1", "valve-2", "valve-3"]) await register(id);
    await check();
    console.log(`passed: ${title}`);
  } catch (failure) {
    console.log(`FAILED: ${title}: ${failure.stack}`);
    process.exitCode = 1;
  } finally {
    closeTabs();
    program.kill("SIGKILL");
    await exit;
  }
}

await test("a link keeps the focus through another device's transfer", async () => {
  const tab = await visit("/");
  const focused = link(tab, "valve-2");
  focused.focus();
  let flash = await startFlash("valve-1", fileAs("1.0.0"));
  while (flash.outcome === null) {
    await until(() => tab.shows(`Flashing 1.0.0: ${flash.received * 10}%`));
    flash = await send("valve-1", flash, 1);
  }
  await caughtUp(tab);
  assert(tab.shows("Up to date"));
  assert(tab.document.activeElement === focused, "the link lost the focus");
});

await test("a checksum stays selected through a flash and its rollback", async () => {
  await install("valve-1", "1.0.0");
  const tab = await visit("/devices/valve-1");
  const selection = tab.document.select(tab.document.querySelector("code").firstChild, 0, 64);
  let flash = await startFlash("valve-1", fileAs("1.1.0"));
  for (const _ of [0, 1]) {
    await caughtUp(tab);
    flash = await send("valve-1", flash, 3);
  }
  await caughtUp(tab);
  await post("valve-1", "detach");
  await caughtUp(tab);
  assert(tab.shows("Rolled back to 1.0.0: detached"));
  assert.equal(`${selection}`, sha256, "the checksum is no longer selected");
});

await test("both pages follow a flash that's cut off and continued", async () => {
  await install("valve-1", "1.0.0");
  await send("valve-1", await startFlash("valve-1", fileAs("1.1.0")), 6);
  for (const action of ["detach", "attach"]) await post("valve-1", action);
  const [bus, device] = [await visit("/"), await visit("/devices/valve-1")];
  const selection = device.document.select(device.document.querySelector("code").firstChild, 0, 64);

  const flash = await post("valve-1", "flashes/2/continue");
  await until(() => device.shows("60%: 6 of 10 bytes") && bus.shows("Flashing 1.1.0: 60%"));
  assert.equal(`${selection}`, sha256, "the checksum is no longer selected");
  await send("valve-1", flash, 4);
  for (const tab of [bus, device]) await caughtUp(tab);
  assert(device.shows("Updated from 1.0.0") && device.shows("Rolled back to 1.0.0: detached"));
});

await test("a link keeps the focus and its device as rows go and come", async () => {
  const tab = await visit("/?only_old=true");
  const focused = link(tab, "valve-2");
  focused.focus();
  const steps = [
    () => install("valve-1", "1.0.0"),
    () => register("valve-0"),
    () => register("valve-1a"),
  ];
  for (const step of steps) {
    await step();
    await caughtUp(tab);
    assert(tab.document.activeElement === focused, "the link lost the focus");
    assert.equal(focused.href, `${server}/devices/valve-2`);
  }
  const listed = links(tab).filter((it) => it.href.includes("/devices/")).map((it) => it.textContent);
  assert.deepEqual(listed, ["valve-0", "valve-1a", "valve-2", "valve-3"]);
  assert(tab.shows("4 of 5 devices"));
});

await test("all three pages follow a rollout and its withdrawal", async () => {
  await publish(fileAs("1.9.0"));
  await install("valve-1", "1.9.0");
  const [bus, device, model] = [await visit("/"), await visit("/devices/valve-1"), await visit("/models/valve")];
  const selection = model.document.select(model.document.querySelector("code").firstChild, 0, 64);
  const bothShow = (text) => until(() => bus.shows(text) && device.shows(text));

  // The version of the highest release, and how many devices are on it and are flashing it.
  const topRow = () => {
    const cells = model.document.querySelectorAll("tr")[1].querySelectorAll("td");
    return [0, 5, 6].map((at) => cells[at].textContent).join(" ");
  };

  await publish(fileAs("1.10.0"));
  await bothShow("Old: newest is 1.10.0");
  await until(() => topRow() === "1.10.0 0 0");
  const flash = await startFlash("valve-2", fileAs("1.10.0"));
  await until(() => topRow() === "1.10.0 0 1");
  await send("valve-2", flash, file.length);
  await until(() => topRow() === "1.10.0 1 0");

  await withdraw("1.10.0");
  await bothShow("Up to date");
  await until(() => bus.shows("Withdrawn: newest is 1.9.0") && model.shows("Withdrawn at"));
  assert.equal(`${selection}`, sha256, "the checksum is no longer selected");
});

// Makes any change to a device. A new device's row may come before, among or after others.
async function takeStep(draw, ids) {
  const added = `${draw("a", "valve-1", "valve-2", "z")}${ids.length}`;
  const id = draw("valve-2", draw(...ids));
  const { status, flash } = await api("GET", `/devices/${id}`);
  const posting = (action) => () => post(id, action);
  const published = await releases();
  const offered = published.filter((it) => it.withdrawn === null).map((it) => it.image.version);
  const version = published.length > 0 ? draw(...offered) : draw("1.0.0", "1.9.0", "1.10.0");
  const starts = version ? [() => startFlash(id, fileAs(version)), () => install(id, version)] : [];
  const sendSome = () => send(id, flash, draw(1, 3, 10));
  const steps = {
    detached: [posting("attach")],
    idle: [...starts, posting("detach")],
    flashing: [
      ...Array(4).fill(sendSome),
      () => send(id, flash, 10, "x".repeat(10)),
      posting(`flashes/${flash?.number}/cancel`),
      posting("detach"),
    ],
  };
  await draw(...steps[status], () => (ids.push(added), register(added)))();
}

// Does the same, or else publishes or withdraws a release, whose row may come anywhere.
async function takeRolloutStep(draw, ids) {
  if (draw(true, true, true, false)) return takeStep(draw, ids);
  const version = `${draw(0, 1, 1, 2)}.${draw(0, 9, 10, 11)}.0`;
  const isPublished = (await releases()).some((it) => it.image.version === version);
  await (isPublished ? withdraw(version) : publish(fileAs(version)));
}

// Finds each word by where a reader would say that it is: under which heading, in which device's or
// flash's row or else in which paragraph, and how far along. A word has the space before it.
function words(tab) {
  const found = new Map();
  let heading = "";
  let paragraph = 0;
  for (const line of tab.document.querySelector("main").descendants) {
    if (!/^(H1|H2|P|TH|TD)$/.test(line.nodeName)) continue;
    if (line.nodeName.startsWith("H")) [heading, paragraph] = [line.textContent, 0];
    const row = line.parentNode;
    const place = row.nodeName === "TR"
      ? `row ${row.firstChild.textContent}, cell ${row.childNodes.indexOf(line)}`
      : `paragraph ${paragraph++}`;
    for (const [part, node] of line.descendants.filter((it) => it.nodeName === "#text").entries()) {
      for (const [count, word] of [...node.data.matchAll(/ ?\S+/g)].entries()) {
        found.set(`${heading}, ${place}, word ${part}.${count}: ${word[0]}`, { node, word });
      }
    }
  }
  return found;
}

// Many rows have a link to one model, so such a link is known by its row too.
function labelOf(node) {
  const row = node.parentNode.parentNode;
  const isInLaterCell = row.nodeName === "TR" && row.firstChild !== node.parentNode;
  return isInLaterCell ? `${row.firstChild.textContent}'s ${node.textContent}` : node.textContent;
}

// Selects every word and focuses a link. Returns a function that checks them after a refresh.
function mark(tab, draw) {
  const { document } = tab;
  document.ranges.clear();
  const selections = [...words(tab)].map(([place, { node, word }]) => {
    const range = document.select(node, word.index, word.index + word[0].length);
    return { place, range, text: word[0] };
  });
  const before = links(tab).map((node) => ({ node, label: labelOf(node), href: node.href }));
  const focused = draw(...before);
  focused.node.focus();

  return () => {
    const shown = words(tab);
    for (const { place, range, text } of selections) {
      assert(!shown.has(place) || `${range}` === text, `this is no longer selected: ${place}`);
    }
    const after = new Map(links(tab).map((node) => [labelOf(node), node]));
    for (const { node, label, href } of before) {
      assert(!after.has(label) || after.get(label) === node, `${label} is another link now`);
      if (href.endsWith(`/devices/${label}`) && document.contains(node)) {
        assert(node.href === href && node.textContent === label, `${label}'s link leads elsewhere`);
      }
    }
    if (after.has(focused.label)) {
      assert(document.activeElement === focused.node, `${focused.label} lost the focus`);
    }
  };
}

async function followDrawnSteps(draw, paths, rounds, step = takeStep) {
  const ids = ["valve-1", "valve-2", "valve-3"];
  for (const path of paths) await visit(path);
  for (let round = 0; round < rounds; round++) {
    const checks = tabs.map((tab) => mark(tab, draw));

    // A hidden tab gets all of the round's changes in one refresh.
    for (const tab of tabs) tab.setHidden(true);
    for (let left = draw(1, 1, 2, 6); left > 0; left--) await step(draw, ids);
    const counts = tabs.map((tab) => tab.refreshCount);
    for (const tab of tabs) tab.setHidden(false);

    for (const [index, tab] of tabs.entries()) {
      await until(() => tab.refreshCount > counts[index]);
      assert.equal(content(tab.document), await freshContent(tab));
      checks[index]();
    }
  }
}

const pages = ["/", "/?only_old=true", "/devices/valve-2"];

await test("whatever happens on the bus, a refresh changes just what changed", async () => {
  await followDrawnSteps(drawer(1), pages, 120);
});

await test("so does one in which releases are published and withdrawn", async () => {
  await install("valve-2", "1.9.0");
  await followDrawnSteps(drawer(5), [...pages, "/models/valve"], 60, takeRolloutStep);
  assert(tabs[3].shows("Withdrawn at") && tabs[2].shows("release withdrawn"));
});

await test("so does one in which a table comes or goes", async () => {
  const tab = await visit("/?only_old=true&from=valve-3");
  for (const [id, version] of [["valve-3", "1.0.0"], ["valve-1", "1.1.0"]]) {
    const check = mark(tab, drawer(2));
    await install(id, version);
    await caughtUp(tab);
    check();
    assert.equal(tab.shows("There are no devices to show."), id === "valve-3");
  }
});

await test("so does one that pushes rows onto the next page", async () => {
  for (let count = 0; count < 195; count++) await register(`m${count}`);
  for (let count = 0; count < 48; count++) await install("valve-2", "1.0.0");
  await followDrawnSteps(drawer(3), pages, 25);
  assert(link(tabs[0], "More devices") && link(tabs[2], "Older flashes"));
});

await test("so does one in which a count gains a digit or a comma", async () => {
  const bytes = "x".repeat(1_000_000);
  let flash = await startFlash("valve-1", imageOf(bytes, "1.0.0"));
  const tab = await visit("/devices/valve-1");
  for (const count of [999, 1, 99_000]) {
    const check = mark(tab, drawer(4));
    flash = await send("valve-1", flash, count, bytes);
    await caughtUp(tab);
    check();
  }
  assert(tab.shows("10%: 100,000 of 1,000,000 bytes"));
});
