// Tests that a refresh leaves in place whatever hasn't changed. in_place.sh runs this.
import assert from "node:assert/strict";
import { spawn } from "node:child_process";
import { createHash } from "node:crypto";
import { once } from "node:events";
import { mkdtempSync } from "node:fs";
import { open } from "./browser.mjs";
import { parse } from "./dom.mjs";
import { call, server, until } from "./helpers.mjs";

const file = "abcdefghij";
const sha256 = createHash("sha256").update(file).digest("hex");

const register = (id) => call("POST", "", JSON.stringify({ id, model: "valve" }));

const startFlash = (id, version) =>
  call("POST", `/${id}/flashes`, JSON.stringify({ version, size: file.length, sha256 }));

// Sends the file's next `count` bytes, and returns the flash as it is then.
function send(id, { number, chunks, received }, count) {
  const path = `/${id}/flashes/${number}/chunks/${chunks}?offset=${received}`;
  return call("PUT", path, file.slice(received, received + count), "application/octet-stream");
}

const install = async (id, version) => send(id, await startFlash(id, version), file.length);

const tabs = [];

// Returns a tab, once the refresh that its stream begins with is over.
async function visit(path) {
  const tab = await open(server + path);
  tabs.push(tab);
  await until(() => tab.refreshCount > 0);
  return tab;
}

const content = (document) => document.querySelector("main").innerHTML;
const freshContent = async (tab) => content(parse(await (await fetch(tab.document.URL)).text()));

async function caughtUp(tab) {
  const fresh = await freshContent(tab);
  await until(() => content(tab.document) === fresh);
}

const links = (tab) => tab.document.querySelectorAll("a");
const link = (tab, label) => links(tab).find((it) => it.textContent === label);

// Runs `check` against a new server, which has valve-1, valve-2 and valve-3.
async function test(title, check) {
  const env = { ...process.env, DATA: mkdtempSync("data") };
  const program = spawn(process.env.PROGRAM, { env, stdio: "ignore" });
  const exit = once(program, "exit");
  try {
    await until(() => fetch(`${server}/healthz`).then((reply) => reply.ok, () => false));
    for (const id of ["valve-1", "valve-2", "valve-3"]) await register(id);
    await check();
    console.log(`passed: ${title}`);
  } catch (failure) {
    console.log(`FAILED: ${title}: ${failure.stack}`);
    process.exitCode = 1;
  } finally {
    for (const tab of tabs.splice(0)) tab.setHidden(true);
    program.kill("SIGKILL");
    await exit;
  }
}

await test("a link keeps the focus through another device's transfer", async () => {
  const tab = await visit("/");
  const focused = link(tab, "valve-2");
  focused.focus();
  let flash = await startFlash("valve-1", "1.0.0");
  while (flash.outcome === null) {
    await until(() => tab.shows(`Flashing 1.0.0: ${flash.received * 10}%`));
    flash = await send("valve-1", flash, 1);
  }
  await caughtUp(tab);
  assert(tab.shows("Up to date"));
  assert(tab.document.activeElement === focused, "the link lost the focus");
});

await test("a checksum stays selected through a flash and its rollback", async () => {
  await install("valve-1", "1.0.0");
  const tab = await visit("/devices/valve-1");
  const selection = tab.document.select(tab.document.querySelector("code").firstChild, 0, 64);
  let flash = await startFlash("valve-1", "1.1.0");
  for (const _ of [0, 1]) {
    await caughtUp(tab);
    flash = await send("valve-1", flash, 3);
  }
  await caughtUp(tab);
  await call("POST", "/valve-1/detach");
  await caughtUp(tab);
  assert(tab.shows("Rolled back to 1.0.0: detached"));
  assert.equal(`${selection}`, sha256, "the checksum is no longer selected");
});

await test("a link keeps the focus and its device as rows go and come", async () => {
  const tab = await visit("/?only_old=true");
  const focused = link(tab, "valve-2");
  focused.focus();
  const steps = [
    () => install("valve-1", "1.0.0"),
    () => register("valve-0"),
    () => register("valve-1a"),
  ];
  for (const step of steps) {
    await step();
    await caughtUp(tab);
    assert(tab.document.activeElement === focused, "the link lost the focus");
    assert.equal(focused.href, `${server}/devices/valve-2`);
  }
  const listed = links(tab).slice(2).map((it) => it.textContent);
  assert.deepEqual(listed, ["valve-0", "valve-1a", "valve-2", "valve-3"]);
  assert(tab.shows("4 of 5 devices"));
});
