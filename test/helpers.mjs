// What the tests of the pages' script share.
import assert from "node:assert/strict";
import { setTimeout as sleep } from "node:timers/promises";

export const server = process.env.URL;

export async function api(method, path, body, type = "application/json") {
  const headers = { "content-type": type };
  const response = await fetch(`${server}/api${path}`, { method, body, headers });
  const reply = await response.text();
  assert(response.ok, reply);
  return JSON.parse(reply);
}

export const call = (method, path, ...rest) => api(method, `/devices${path}`, ...rest);

export async function until(condition) {
  for (let tries = 0; !(await condition()); tries++) {
    assert(tries < 3000, `this never came true: ${condition}`);
    await sleep(10);
  }
}
