// What the tests in JavaScript share.
import assert from "node:assert/strict";
import { createHash } from "node:crypto";
import { once } from "node:events";
import { createServer } from "node:http";
import { setTimeout as sleep } from "node:timers/promises";

export async function until(condition) {
  for (let tries = 0; !(await condition()); tries++) {
    assert(tries < 3000, `this never came true: ${condition}`);
    await sleep(10);
  }
}

// Starts another server beside the tracker, and returns its address.
export async function serve(handler) {
  const other = createServer(handler).listen(0, "127.0.0.1").unref();
  await once(other, "listening");
  return `http://127.0.0.1:${other.address().port}`;
}

// Returns a function that draws one of its arguments, in the same order on every run.
export function drawer(seed) {
  return (...choices) => {
    seed = createHash("sha256").update(`${seed}`).digest().readUInt32BE();
    return choices[seed % choices.length];
  };
}
