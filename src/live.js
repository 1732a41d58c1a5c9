// Keeps a page up to date. The server only says that something has changed, so this fetches the
// page again and edits its <main> to match.
const eventsUrl = document.getElementById("events").href;
const offlineNotice = document.getElementById("offline");
const pauseBetweenFetches = 200;
const pauseAfterFailure = 2000;
const longestSilence = 30_000; // A connection can die without closing, so no wait is longer.
const longestWaitOnReturn = 5000; // A tab that was hidden may be long out of date already.

let events = null;
let isStreamWorking = false; // An open stream may be held back, so this waits for an event.
let mayHaveMissed = true; // False if the stream has worked ever since the latest fetch began.
let silenceTimer = null;
let warningTimer = null;
let isStale = false;
let isRefreshing = false;

const sleep = (ms) => new Promise((resolve) => setTimeout(resolve, ms));

async function fetchMain() {
  const request = new AbortController();
  const timer = setTimeout(() => request.abort(), longestSilence);
  try {
    const response = await fetch(location.href, { cache: "no-store", signal: request.signal });
    if (!response.ok) throw new Error(`the page got ${response.status}`);
    return new DOMParser().parseFromString(await response.text(), "text/html").querySelector("main");
  } finally {
    clearTimeout(timer);
  }
}

// Makes the node `shown` like `fresh`. A node that's replaced or moved loses the reader's focus,
// selection and click, so this touches only what differs.
function update(shown, fresh) {
  if (shown.nodeName === "#text") return updateText(shown, fresh.data);
  updateAttributes(shown, fresh);
  updateChildren(shown, fresh);
}

function updateAttributes(shown, fresh) {
  for (const name of shown.getAttributeNames()) {
    if (fresh.getAttribute(name) === null) shown.removeAttribute(name);
  }
  for (const name of fresh.getAttributeNames()) {
    const value = fresh.getAttribute(name);
    if (shown.getAttribute(name) !== value) shown.setAttribute(name, value);
  }
}

function updateChildren(shown, fresh) {
  const present = childrenByKey(shown);
  const wanted = childrenByKey(fresh);

  // Removing these first means that no row has to be moved past one.
  for (const [key, child] of present) {
    if (!wanted.has(key)) child.remove();
  }

  let next = shown.firstChild;
  for (const [key, freshChild] of wanted) {
    const child = present.get(key) ?? freshChild;
    if (child === next) next = child.nextSibling;
    else shown.insertBefore(child, next);
    if (child !== freshChild) update(child, freshChild);
  }
}

// A row is known by its first cell, which names its device, flash or release. Any other node is
// known by its place among its kind, so a part whose length varies needs a <section> of its own.
function childrenByKey(parent) {
  const children = new Map();
  const counts = new Map();
  for (const child of parent.childNodes) {
    const kind = child.nodeName === "TR" ? `TR ${child.firstChild.textContent}` : child.nodeName;
    counts.set(kind, (counts.get(kind) ?? 0) + 1);
    children.set(`${kind} ${counts.get(kind)}`, child);
  }
  return children;
}

// Splits a text into words and the characters between them. 1,000,000 and 1.0.0 are one word each,
// so that a number can grow without shifting the words after it.
const words = (text) => text.match(/\w+(?:[.,]\d+)*|\W/gu) ?? [];

// This goes a word at a time, so that a size stays selected while the counts beside it change.
function updateText(node, text) {
  if (node.data === text) return;
  const present = words(node.data);
  let at = 0;
  for (const [index, word] of words(text).entries()) {
    const old = present[index] ?? "";
    if (word !== old) {
      // Done in one step, this would stretch a selection that starts right after the word.
      node.insertData(at, word);
      node.deleteData(at + word.length, old.length);
    }
    at += word.length;
  }
  node.deleteData(at, node.data.length - at);
}

function noteStreamLost() {
  isStreamWorking = false;
  mayHaveMissed = true;
}

function noteCaughtUp() {
  clearTimeout(warningTimer);
  warningTimer = null;
  offlineNotice.hidden = true;
}

// Fetches go one at a time, so that a slow reply can't replace a newer one.
async function refresh() {
  isStale = true;
  if (isRefreshing) return;
  isRefreshing = true;
  while (isStale) {
    isStale = false;
    mayHaveMissed = !isStreamWorking;
    try {
      update(document.querySelector("main"), await fetchMain());
      if (!mayHaveMissed) noteCaughtUp();
      await sleep(pauseBetweenFetches);
    } catch {
      isStale = true;
      offlineNotice.hidden = false;
      await sleep(pauseAfterFailure);
    }
  }
  isRefreshing = false;
}

// A script can't see the server's pings, so it can't tell a quiet stream from a dead one, and
// replaces either.
function restartSilenceTimer() {
  clearTimeout(silenceTimer);
  silenceTimer = setTimeout(listen, longestSilence);
}

// A browser allows about six connections to a server, so a hidden tab gives its own up. Each new
// stream begins with an event, which catches up on whatever was missed. The page warns if that takes
// over `longestWait`, and opening yet another stream doesn't put the warning off.
function listen(longestWait = longestSilence) {
  events?.close();
  noteStreamLost();
  clearTimeout(silenceTimer);
  if (document.hidden) return;
  warningTimer ??= setTimeout(() => (offlineNotice.hidden = false), longestWait);
  events = new EventSource(eventsUrl);
  restartSilenceTimer();
  events.addEventListener("changed", () => {
    isStreamWorking = true;
    restartSilenceTimer();
    refresh();
  });
  events.addEventListener("error", () => {
    noteStreamLost();
    offlineNotice.hidden = false;
    // The browser reconnects by itself, unless the server answered with an error.
    if (events.readyState === EventSource.CLOSED) setTimeout(listen, pauseAfterFailure);
  });
}

document.addEventListener("visibilitychange", () => listen(longestWaitOnReturn));
listen();
