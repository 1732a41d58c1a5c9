// Keeps a page up to date. The server only says that something has changed, so this fetches the
// page again and swaps in its <main>.
const eventsUrl = document.getElementById("events").href;
const offlineNotice = document.getElementById("offline");
const pauseBetweenFetches = 200;
const pauseAfterFailure = 2000;

let events = null;
let isStale = false;
let isRefreshing = false;

const sleep = (ms) => new Promise((resolve) => setTimeout(resolve, ms));

async function fetchMain() {
  const response = await fetch(location.href, { cache: "no-store" });
  if (!response.ok) throw new Error(`the page got ${response.status}`);
  return new DOMParser().parseFromString(await response.text(), "text/html").querySelector("main");
}

// Fetches go one at a time, so that a slow reply can't replace a newer one.
async function refresh() {
  isStale = true;
  if (isRefreshing) return;
  isRefreshing = true;
  while (isStale) {
    isStale = false;
    try {
      document.querySelector("main").replaceWith(await fetchMain());
      offlineNotice.hidden = events?.readyState === EventSource.OPEN;
      await sleep(pauseBetweenFetches);
    } catch {
      isStale = true;
      offlineNotice.hidden = false;
      await sleep(pauseAfterFailure);
    }
  }
  isRefreshing = false;
}

// A browser allows about six connections to a server, so a hidden tab gives its own up. Each new
// stream begins with an event, which catches up on whatever was missed.
function listen() {
  events?.close();
  if (document.hidden) return;
  events = new EventSource(eventsUrl);
  events.addEventListener("changed", refresh);
  events.addEventListener("error", () => {
    offlineNotice.hidden = false;
    // The browser reconnects by itself, unless the server answered with an error.
    if (events.readyState === EventSource.CLOSED) setTimeout(listen, pauseAfterFailure);
  });
}

document.addEventListener("visibilitychange", listen);
listen();
