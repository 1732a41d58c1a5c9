// Tests that flash.sh and publish.sh believe only the tracker. impostor.sh starts it, and runs this.
import assert from "node:assert/strict";
import { execFile } from "node:child_process";
import { writeFileSync } from "node:fs";
import { fileURLToPath } from "node:url";
import { api, call, serve, server } from "./helpers.mjs";

writeFileSync("f", "abcdef");
const register = (id, model) => call("POST", "", JSON.stringify({ id, model }));

// Gives f as 1.0.0 to a script, with its model or its device.
function run(script, name, env) {
  const path = fileURLToPath(new URL(`../${script}`, import.meta.url));
  return new Promise((resolve) => {
    execFile(path, [name, "1.0.0", "f"], { env: { ...process.env, ...env } }, (failure, out, errors) => {
      resolve({ status: failure ? failure.code : 0, out, errors });
    });
  });
}

async function expectDisbelief(script, name, env, label) {
  const { status, out, errors } = await run(script, name, env);
  const report = `${script}, given ${label}, exited with ${status}: ${errors.slice(0, 500)}`;
  assert(status === 1 && out === "", report);
  assert(errors.includes(`${env.URL} didn't answer as the tracker`), report);
  assert(!/in progress|cancel|resuming/i.test(errors), report);
}

console.log("a redirect or a sign-in page publishes and flashes nothing, and both commands say so");
await register("valve-1", "valve");
writeFileSync(".curlrc", "location\n"); // Not even this makes them follow a redirect.
const redirects = [301, 302, 307, 308].map((status) => [status, ""]);
for (const [status, body] of [...redirects, [200, "<h1>Sign in</h1>"], [200, '{"ok":true}'], [200, ""]]) {
  const address = await serve((request, response) => {
    response.writeHead(status, { location: server + request.url }).end(body);
  });
  const env = { URL: address, CURL_HOME: process.cwd() };
  await expectDisbelief("publish.sh", "valve", env, `${status} ${body}`);
  await expectDisbelief("flash.sh", "valve-1", env, `${status} ${body}`);
}
assert.deepEqual((await api("GET", "/models/valve/releases")).releases, []);
assert.equal((await fetch(`${server}/api/devices/valve-1/flashes/1`)).status, 404);

console.log("the tracker's own refusal is shown as it is");
assert.equal((await run("publish.sh", "valve", {})).status, 0);
const again = await run("publish.sh", "valve", {});
assert(again.status === 1 && again.errors.includes("version_taken"), again.errors);
assert(!again.errors.includes("didn't answer"), again.errors);
