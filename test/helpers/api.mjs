// Calls the built server. Each call has to succeed, and returns its reply.
import assert from "node:assert/strict";
import { createHash } from "node:crypto";

export const server = process.env.URL;

export async function api(method, path, body, type = "application/json") {
  const headers = { "content-type": type };
  const response = await fetch(`${server}/api${path}`, { method, body, headers });
  const reply = await response.text();
  assert(response.ok, reply);
  return JSON.parse(reply);
}

export function imageOf(file, version) {
  return { version, size: file.length, sha256: createHash("sha256").update(file).digest("hex") };
}

export const register = (id, model = "valve") => api("POST", "/devices", JSON.stringify({ id, model }));

// `action` is a path below the device's, such as "detach".
export const post = (id, action) => api("POST", `/devices/${id}/${action}`);

export const startFlash = (id, image) => api("POST", `/devices/${id}/flashes`, JSON.stringify(image));

// Sends `bytes` as this flash's next chunk.
export function sendChunk(id, { number, chunks, received }, bytes) {
  const path = `/devices/${id}/flashes/${number}/chunks/${chunks}?offset=${received}`;
  return api("PUT", path, bytes, "application/octet-stream");
}

// These are the releases of the model valve.
export const releases = async () => (await api("GET", "/models/valve/releases")).releases;
export const publish = (image) => api("POST", "/models/valve/releases", JSON.stringify(image));
export const withdraw = (version) => api("POST", `/models/valve/releases/${version}/withdraw`);
