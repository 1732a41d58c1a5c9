// Just enough of a browser to run a page's own script against the real server. It finds elements in
// the HTML that the server sent, so the page and its script have to agree on their names.
import assert from "node:assert/strict";
import vm from "node:vm";
import { parse } from "./dom.mjs";

const speedUp = 20; // for the page's timers

// As in the HTML standard, this reconnects after a broken connection, and not after a refusal.
const eventSourceFor = (tab, clock) =>
  class EventSource extends EventTarget {
    static CONNECTING = 0;
    static OPEN = 1;
    static CLOSED = 2;
    readyState = EventSource.CONNECTING;
    isSilent = false; // If it's set, the connection seems open, but nothing arrives on it.

    constructor(url) {
      super();
      tab.streams.add(this);
      this.run(url);
    }

    close() {
      this.readyState = EventSource.CLOSED;
      tab.streams.delete(this);
      this.cut();
    }

    cut() {
      this.connection.abort();
    }

    async run(url) {
      while (this.readyState !== EventSource.CLOSED) {
        this.connection = new AbortController();
        try {
          const response = await tab.network(url, { signal: this.connection.signal });
          if (!response.ok || !response.headers.get("content-type").startsWith("text/event-stream")) {
            this.close();
            return this.dispatchEvent(new Event("error"));
          }
          this.readyState = EventSource.OPEN;
          await this.read(response.body);
        } catch {} // The connection broke, which is handled as its end is.
        if (this.readyState === EventSource.CLOSED) return;
        this.readyState = EventSource.CONNECTING;
        this.dispatchEvent(new Event("error"));
        await new Promise((resolve) => clock.setTimeout(resolve, 3000));
      }
    }

    async read(body) {
      let unread = "";
      for await (const text of body.pipeThrough(new TextDecoderStream())) {
        if (this.isSilent) continue;
        const events = (unread + text).split("\n\n");
        unread = events.pop();
        for (const event of events.filter((event) => /^data\b/m.test(event))) {
          tab.eventCount++;
          this.dispatchEvent(new Event(event.match(/^event: ?(.*)$/m)?.[1] ?? "message"));
        }
      }
    }
  };

function allowsOwnSite(response, directive) {
  const policy = (response.headers.get("content-security-policy") ?? "").split(/; */);
  const find = (name) => policy.find((rule) => rule.startsWith(`${name} `));
  return (find(directive) ?? find("default-src"))?.includes("'self'") ?? true;
}

// A timer of `longTimer` ms or more waits for `skip`, so it can't go off by chance.
export function makeClock(longTimer) {
  const waiting = new Set();
  return {
    setTimeout(action, ms) {
      if (ms < longTimer) return setTimeout(action, ms / speedUp);
      const timer = { action, left: ms };
      waiting.add(timer);
      return timer;
    },
    clearTimeout: (timer) => waiting.delete(timer) || clearTimeout(timer),
    skip(ms) {
      for (const timer of [...waiting]) {
        timer.left -= ms;
        if (timer.left <= 0 && waiting.delete(timer)) timer.action();
      }
    },
  };
}

// Returns a tab. To delay or fail its requests, replace its `network`.
export async function open(address, network = fetch, clock = makeClock(5000)) {
  const response = await fetch(address);
  assert(allowsOwnSite(response, "script-src") && allowsOwnSite(response, "connect-src"));
  const html = await response.text();
  const document = parse(html, address);
  const tab = {
    document,
    network,
    skip: clock.skip,
    streams: new Set(),
    eventCount: 0,
    refreshCount: 0,
    shows: (text) => document.querySelector("main").textContent.includes(text),
    isRedrawn: () => document.changeCount > 0,
    isWarning: () => !document.getElementById("offline").hidden,
    setHidden(hidden) {
      document.hidden = hidden;
      document.dispatchEvent(new Event("visibilitychange"));
    },
  };

  const script = await fetch(new URL(html.match(/<script type="module" src="(.*?)"/)[1], address));
  assert.match(script.headers.get("content-type"), /^text\/javascript/);
  vm.runInNewContext(`"use strict";${await script.text()}`, {
    document,
    location: new URL(address),
    fetch: (...args) => tab.network(...args),
    setTimeout: clock.setTimeout,
    clearTimeout: clock.clearTimeout,
    AbortController,
    EventSource: eventSourceFor(tab, clock),
    DOMParser: class {
      parseFromString = (text) => (tab.refreshCount++, parse(text, address));
    },
  });
  return tab;
}
