// Tests that flash.sh and publish.sh believe only the tracker. impostor.sh starts it, and runs this.
import assert from "node:assert/strict";
import { execFile } from "node:child_process";
import { writeFileSync } from "node:fs";
import { text } from "node:stream/consumers";
import { fileURLToPath } from "node:url";
import { register, releases, server } from "./helpers/api.mjs";
import { serve } from "./helpers/common.mjs";

writeFileSync("f", "abcdef");

// Gives f as 1.0.0 to a script, with its model or its device.
function runCommand(script, name, env) {
  const path = fileURLToPath(new URL(`../${script}`, import.meta.url));
  return new Promise((resolve) => {
    execFile(path, [name, "1.0.0", "f"], { env: { ...process.env, ...env } }, (failure, out, errors) => {
      resolve({ status: failure ? failure.code : 0, out, errors });
    });
  });
}

async function expectDisbelief(script, name, env, label) {
  const { status, out, errors } = await runCommand(script, name, env);
  const report = `${script}, given ${label}, exited with ${status}: ${errors.slice(0, 500)}`;
  assert(status === 1 && out === "", report);
  assert(errors.includes(`${env.URL} didn't answer as the tracker`), report);
  assert(!/in progress|cancel|resuming/i.test(errors), report);
}

console.log("a redirect or a sign-in page publishes and flashes nothing, and both commands say so");
await register("valve-1", "valve");
writeFileSync(".curlrc", "location\n"); // Not even this makes them follow a redirect.
const redirects = [301, 302, 307, 308].map((status) => [status, ""]);
for (const [status, body] of [...redirects, [200, "<h1>Sign in</h1>"], [200, '{"ok":true}'], [200, ""]]) {
  const address = await serve((request, response) => {
    response.writeHead(status, { location: server + request.url }).end(body);
  });
  const env = { URL: address, CURL_HOME: process.cwd() };
  await expectDisbelief("publish.sh", "valve", env, `${status} ${body}`);
  await expectDisbelief("flash.sh", "valve-1", env, `${status} ${body}`);
}
assert.deepEqual(await releases(), []);
assert.equal((await fetch(`${server}/api/devices/valve-1/flashes/1`)).status, 404);

console.log("the tracker's own refusal is shown as it is");
assert.equal((await runCommand("publish.sh", "valve", {})).status, 0);
const again = await runCommand("publish.sh", "valve", {});
assert(again.status === 1 && again.errors.includes("version_taken"), again.errors);
assert(!again.errors.includes("didn't answer"), again.errors);

// A proxy for the tracker, under a path of its own. Once it has passed on `honest` replies, it has
// `forge` answer in the tracker's place, given the tracker's reply and the request's body.
async function proxy(honest, forge) {
  const address = await serve(async (request, response) => {
    const sent = await text(request);
    const reply = await fetch(server + request.url.replace("/tracker", ""), {
      method: request.method,
      headers: { "content-type": request.headers["content-type"] ?? "" },
      body: sent || undefined,
    });
    const real = { status: reply.status, body: await reply.text() };
    const forged = honest-- > 0 ? real : forge(real, sent);
    if (forged) response.writeHead(forged.status).end(forged.body);
    else response.destroy();
  });
  return `${address}/tracker/`;
}

const withBody = (change) => (real, sent) => ({ ...real, body: change(real.body, sent) });
const refusal = '{"error":"denied","message":"sign in first"}';
const forgeries = {
  "no answer": () => null,
  "no body": withBody(() => ""),
  "a large page": withBody(() => "<p>Sign in, or cancel</p>\n".repeat(20_000)),
  "an echo of the request": withBody((_, sent) => sent),
  "the reply cut short": withBody((body) => body.slice(0, -20)),
  "the reply inside a page": withBody((body) => `<pre>\n${body}\n</pre>`),
  "a reply about something else": withBody((body) => body.replace(/forged-|"size":/, "$&9")),
  "a reply with other fields": withBody((body) => body.replace(/"(flash|image)":/g, '$&{"a":1},"b":')),
  "a refusal with a good status": withBody(() => refusal),
  "a claim of success": withBody(() => '{"flash":null,"outcome":"verified"}'),
};
for (const status of [202, 303, 404, 500]) {
  forgeries[`the reply with ${status}`] = (real) => ({ ...real, status });
}
for (const status of [401, 403, 502]) {
  forgeries[`a gateway's refusal with ${status}`] = () => ({ status, body: refusal });
}
for (const body of ["", "<h1>Down</h1>", '{"error":"down"}']) {
  forgeries[`503 ${body}`] = () => ({ status: 503, body });
}

console.log("whichever reply isn't the tracker's, and whatever takes its place, a command says so");
let count = 0;
for (const [label, forge] of Object.entries(forgeries)) {
  await expectDisbelief("publish.sh", `forged-${++count}`, { URL: await proxy(0, forge) }, label);

  // flash.sh reads the device, starts a flash and sends two chunks.
  for (const honest of [0, 1, 2, 3]) {
    const id = `forged-${++count}`;
    await register(id, "pump");
    const env = { URL: await proxy(honest, forge), CHUNK_SIZE: 3 };
    await expectDisbelief("flash.sh", id, env, `${label} after ${honest} replies`);
  }
}

console.log("the address is named without its password");
const secret = await proxy(0, forgeries["no body"]);
const { errors } = await runCommand("publish.sh", "secret", { URL: secret.replace("//", "//ci:hunter2@") });
assert(errors.startsWith(`${secret} didn't answer`) && !errors.includes("hunter2"), errors);

console.log("both work through a proxy that passes the tracker's replies on");
await register("proxied", "proxied");
for (const script of ["publish.sh", "flash.sh"]) {
  const { status, errors } = await runCommand(script, "proxied", { URL: await proxy(Infinity) });
  assert.equal(status, 0, errors);
}
