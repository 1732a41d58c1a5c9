// Keeps a page up to date. The server only says that something has changed, so this fetches the
// page again and swaps in its <main>.
const eventsUrl = document.getElementById("events").href;
const offlineNotice = document.getElementById("offline");
const pauseBetweenFetches = 200;
const pauseAfterFailure = 2000;
const longestSilence = 30_000; // A connection can die without closing, so no wait is longer.

let events = null;
let silenceTimer = null;
let isStale = false;
let isRefreshing = false;

const sleep = (ms) => new Promise((resolve) => setTimeout(resolve, ms));

async function fetchMain() {
  const request = new AbortController();
  const timer = setTimeout(() => request.abort(), longestSilence);
  try {
    const response = await fetch(location.href, { cache: "no-store", signal: request.signal });
    if (!response.ok) throw new Error(`the page got ${response.status}`);
    return new DOMParser().parseFromString(await response.text(), "text/html").querySelector("main");
  } finally {
    clearTimeout(timer);
  }
}

// A swap loses the reader's focus and selection, so it's made only for a change.
function show(main) {
  const shown = document.querySelector("main");
  if (main.innerHTML !== shown.innerHTML) shown.replaceWith(main);
}

// Fetches go one at a time, so that a slow reply can't replace a newer one.
async function refresh() {
  isStale = true;
  if (isRefreshing) return;
  isRefreshing = true;
  while (isStale) {
    isStale = false;
    try {
      show(await fetchMain());
      offlineNotice.hidden = events?.readyState === EventSource.OPEN;
      await sleep(pauseBetweenFetches);
    } catch {
      isStale = true;
      offlineNotice.hidden = false;
      await sleep(pauseAfterFailure);
    }
  }
  isRefreshing = false;
}

// A script can't see the server's pings, so it can't tell a quiet stream from a dead one, and
// replaces either.
function restartSilenceTimer() {
  clearTimeout(silenceTimer);
  silenceTimer = setTimeout(() => {
    if (events.readyState !== EventSource.OPEN) offlineNotice.hidden = false;
    listen();
  }, longestSilence);
}

// A browser allows about six connections to a server, so a hidden tab gives its own up. Each new
// stream begins with an event, which catches up on whatever was missed.
function listen() {
  events?.close();
  clearTimeout(silenceTimer);
  if (document.hidden) return;
  events = new EventSource(eventsUrl);
  restartSilenceTimer();
  events.addEventListener("changed", restartSilenceTimer);
  events.addEventListener("changed", refresh);
  events.addEventListener("error", () => {
    offlineNotice.hidden = false;
    // The browser reconnects by itself, unless the server answered with an error.
    if (events.readyState === EventSource.CLOSED) setTimeout(listen, pauseAfterFailure);
  });
}

document.addEventListener("visibilitychange", listen);
listen();
