// Keeps a page up to date. The server only says that something has changed, so this fetches the
// page again and edits its <main> to match.
//
// The two jobs are in one file, so that a page needs no second request. All that they share is `patch`.

// ## Patching the page

// Makes the node `shown` like `fresh`. A node that's replaced or moved loses the reader's focus,
// selection and click, so this touches only what differs.
function patch(shown, fresh) {
  if (shown.nodeName === "#text") return patchText(shown, fresh.data);
  patchAttributes(shown, fresh);
  patchChildren(shown, fresh);
}

function patchAttributes(shown, fresh) {
  for (const name of shown.getAttributeNames()) {
    if (fresh.getAttribute(name) === null) shown.removeAttribute(name);
  }
  for (const name of fresh.getAttributeNames()) {
    const value = fresh.getAttribute(name);
    if (shown.getAttribute(name) !== value) shown.setAttribute(name, value);
  }
}

function patchChildren(shown, fresh) {
  const present = childrenByKey(shown);
  const wanted = childrenByKey(fresh);

  // Removing these first means that no row has to be moved past one.
  for (const [key, child] of present) {
    if (!wanted.has(key)) child.remove();
  }

  let next = shown.firstChild;
  for (const [key, freshChild] of wanted) {
    const child = present.get(key) ?? freshChild;
    if (child === next) next = child.nextSibling;
    else shown.insertBefore(child, next);
    if (child !== freshChild) patch(child, freshChild);
  }
}

// A row is known by its first cell, which names its device, flash or release. Any other node is
// known by its place among its kind, so a part whose length varies needs a <section> of its own.
function childrenByKey(parent) {
  const children = new Map();
  const counts = new Map();
  for (const child of parent.childNodes) {
    const kind = child.nodeName === "TR" ? `TR ${child.firstChild.textContent}` : child.nodeName;
    counts.set(kind, (counts.get(kind) ?? 0) + 1);
    children.set(`${kind} ${counts.get(kind)}`, child);
  }
  return children;
}

// Splits a text into words and the characters between them. 1,000,000 and 1.0.0 are one word each,
// so that a number can grow without shifting the words after it.
const words = (text) => text.match(/\w+(?:[.,]\d+)*|\W/gu) ?? [];

// This goes a word at a time, so that a size stays selected while the counts beside it change.
function patchText(node, text) {
  if (node.data === text) return;
  const present = words(node.data);
  let at = 0;
  for (const [index, word] of words(text).entries()) {
    const old = present[index] ?? "";
    if (word !== old) {
      // Done in one step, this would stretch a selection that starts right after the word.
      node.insertData(at, word);
      node.deleteData(at + word.length, old.length);
    }
    at += word.length;
  }
  node.deleteData(at, node.data.length - at);
}

// ## Watching the connection

const pauseBetweenFetches = 200;
const pauseAfterFailure = 2000;
const longestSilence = 30_000; // A connection can die without closing, so no wait is longer.
const longestWaitOnReturn = 5000; // A tab that was hidden may be long out of date already.

// The notice says that the page may be out of date. The code below reports what happens to the stream
// and the fetches, and this alone decides:
// - It appears when the stream or a fetch fails, or a new stream doesn't catch the page up in time.
// - It goes when the page has caught up. That takes a fetch that began while the stream was working,
//   with no break since.
function makeNotice(element) {
  let isStreamWorking = false; // An open stream may be held back, so this waits for an event.
  let isUnbrokenSinceFetchBegan = false;
  let deadline = null;
  const setShown = (isShown) => (element.hidden = !isShown);

  return {
    streamOpened(longestWait) {
      // Opening yet another stream doesn't put the notice off.
      deadline ??= setTimeout(() => setShown(true), longestWait);
    },
    streamHeard() {
      isStreamWorking = true;
    },
    streamEnded() {
      isStreamWorking = false;
      isUnbrokenSinceFetchBegan = false;
    },
    fetchBegan() {
      isUnbrokenSinceFetchBegan = isStreamWorking;
    },
    fetchSucceeded() {
      if (!isUnbrokenSinceFetchBegan) return;
      clearTimeout(deadline);
      deadline = null;
      setShown(false);
    },
    connectionFailed() {
      setShown(true);
    },
  };
}

const sleep = (ms) => new Promise((resolve) => setTimeout(resolve, ms));

async function fetchMain() {
  const request = new AbortController();
  const timer = setTimeout(() => request.abort(), longestSilence);
  try {
    const response = await fetch(location.href, { cache: "no-store", signal: request.signal });
    if (!response.ok) throw new Error(`the page got ${response.status}`);
    return new DOMParser().parseFromString(await response.text(), "text/html").querySelector("main");
  } finally {
    clearTimeout(timer);
  }
}

// Returns a function that refreshes the page, and keeps trying until it has. Fetches go one at a time,
// so that a slow reply can't replace a newer one.
function makeRefresher(notice) {
  let needsFetch = false;
  let isRefreshing = false;

  return async function refresh() {
    needsFetch = true;
    if (isRefreshing) return;
    isRefreshing = true;
    while (needsFetch) {
      needsFetch = false;
      notice.fetchBegan();
      try {
        patch(document.querySelector("main"), await fetchMain());
        notice.fetchSucceeded();
        await sleep(pauseBetweenFetches);
      } catch {
        needsFetch = true;
        notice.connectionFailed();
        await sleep(pauseAfterFailure);
      }
    }
    isRefreshing = false;
  };
}

// Keeps a stream open, and refreshes the page at each of its events. Each new stream begins with one,
// which catches up on whatever was missed.
function followStream(url, notice, refresh) {
  let stream = null;
  let silenceTimer = null;

  // A script can't see the server's pings, so it can't tell a quiet stream from a dead one, and
  // replaces either.
  function restartSilenceTimer() {
    clearTimeout(silenceTimer);
    silenceTimer = setTimeout(reconnect, longestSilence);
  }

  function onChange() {
    notice.streamHeard();
    restartSilenceTimer();
    refresh();
  }

  function onError() {
    notice.streamEnded();
    notice.connectionFailed();
    // The browser reconnects by itself, unless the server answered with an error.
    if (stream.readyState === EventSource.CLOSED) setTimeout(reconnect, pauseAfterFailure);
  }

  function reconnect(longestWait = longestSilence) {
    stream?.close();
    notice.streamEnded();
    clearTimeout(silenceTimer);

    // A browser allows about six connections to a server, so a hidden tab gives its own up.
    if (document.hidden) return;
    notice.streamOpened(longestWait);
    stream = new EventSource(url);
    restartSilenceTimer();
    stream.addEventListener("changed", onChange);
    stream.addEventListener("error", onError);
  }

  document.addEventListener("visibilitychange", () => reconnect(longestWaitOnReturn));
  reconnect();
}

const pageNotice = makeNotice(document.getElementById("offline"));
followStream(document.getElementById("events").href, pageNotice, makeRefresher(pageNotice));
