// Just enough of the DOM for the pages' HTML and their script. As in the DOM standard, a node that's
// taken out or moved loses the focus, and a change to a node moves the ranges that are in it.
import assert from "node:assert/strict";

class Node {
  parentNode = null;
  childNodes = [];

  get firstChild() {
    return this.childNodes[0] ?? null;
  }

  get nextSibling() {
    const siblings = this.parentNode?.childNodes ?? [];
    return siblings[siblings.indexOf(this) + 1] ?? null;
  }

  get root() {
    return this.parentNode?.root ?? this;
  }

  get descendants() {
    return this.childNodes.flatMap((child) => [child, ...child.descendants]);
  }

  get textContent() {
    return this.data ?? this.childNodes.map((child) => child.textContent).join("");
  }

  contains(node) {
    return Boolean(node) && (node === this || this.contains(node.parentNode));
  }

  // A selector can only be a tag's name.
  querySelectorAll(name) {
    return this.descendants.filter((node) => node.nodeName === name.toUpperCase());
  }

  querySelector(name) {
    return this.querySelectorAll(name)[0] ?? null;
  }

  insertBefore(node, next) {
    node.remove();
    const at = next ? this.childNodes.indexOf(next) : this.childNodes.length;
    assert(at >= 0, "the next node isn't a child of this one");
    this.childNodes.splice(at, 0, node);
    node.parentNode = this;
    this.root.noteChange?.();
  }

  remove() {
    if (!this.parentNode) return;
    this.root.noteRemoval?.(this);
    this.parentNode.childNodes.splice(this.parentNode.childNodes.indexOf(this), 1);
    this.parentNode = null;
  }
}

class Text extends Node {
  nodeName = "#text";
  #data;

  constructor(data) {
    super();
    this.#data = data;
  }

  get data() {
    return this.#data;
  }

  set data(data) {
    this.replaceData(0, this.#data.length, data);
  }

  get outerHTML() {
    return escape(this.#data);
  }

  insertData(at, data) {
    this.replaceData(at, 0, data);
  }

  deleteData(at, count) {
    this.replaceData(at, count, "");
  }

  replaceData(at, count, data) {
    assert(at <= this.#data.length, "the offset is past the end of the text");
    this.#data = this.#data.slice(0, at) + data + this.#data.slice(at + count);
    const moved = (end) => (end > at + count ? end + data.length - count : Math.min(end, at));
    for (const range of this.root.ranges?.get(this) ?? []) {
      [range.start, range.end] = [moved(range.start), moved(range.end)];
    }
    this.root.noteChange?.();
  }
}

class Element extends Node {
  #attributes = new Map();

  constructor(tag) {
    super();
    this.nodeName = tag.toUpperCase();
  }

  getAttributeNames() {
    return [...this.#attributes.keys()];
  }

  getAttribute(name) {
    return this.#attributes.get(name) ?? null;
  }

  setAttribute(name, value) {
    this.#attributes.set(name, value);
    this.root.noteChange?.();
  }

  removeAttribute(name) {
    if (this.#attributes.delete(name)) this.root.noteChange?.();
  }

  get href() {
    return new URL(this.getAttribute("href"), this.root.URL).href;
  }

  get innerHTML() {
    return this.childNodes.map((child) => child.outerHTML).join("");
  }

  get outerHTML() {
    const tag = this.nodeName.toLowerCase();
    const attributes = [...this.#attributes].map(([name, value]) => ` ${name}="${escape(value)}"`);
    return `<${tag}${attributes.join("")}>${this.innerHTML}</${tag}>`;
  }

  focus() {
    this.root.activeElement = this;
  }
}

class Document extends Node {
  #events = new EventTarget();
  addEventListener = this.#events.addEventListener.bind(this.#events);
  dispatchEvent = this.#events.dispatchEvent.bind(this.#events);
  hidden = false;
  activeElement = null;
  ranges = new Map(); // by the text node that they're in
  changeCount = 0;

  getElementById(id) {
    return this.descendants.find((node) => node.getAttribute?.("id") === id) ?? null;
  }

  // Selects a part of a text node. Unlike a reader, a test can have many selections at once.
  select(node, start, end) {
    const range = { start, end, toString: () => node.data.slice(range.start, range.end) };
    this.ranges.set(node, [...(this.ranges.get(node) ?? []), range]);
    return range;
  }

  noteChange() {
    this.changeCount++;
  }

  noteRemoval(removed) {
    this.noteChange();
    if (removed.contains(this.activeElement)) this.activeElement = null;
    for (const node of [removed, ...removed.descendants]) {
      for (const range of this.ranges.get(node) ?? []) range.start = range.end = 0;
    }
  }
}

const entities = { "&amp;": "&", "&lt;": "<", "&gt;": ">", "&quot;": '"', "&#39;": "'" };
const unescape = (html) => html.replace(/&#?\w+;/g, (name) => entities[name] ?? assert.fail(name));
const escape = (text) => text.replace(/[&<>"]/g, (it) => `&#${it.charCodeAt(0)};`);

// This needs every tag to be closed, and adds just the <tbody> that a browser would.
export function parse(html, address) {
  const document = Object.assign(new Document(), { URL: address });
  let parent = document;
  const add = (node) => (parent.insertBefore(node, null), node);
  for (const [, text, slash, tag, attributes] of html.matchAll(/([^<]+)|<(\/?)(!?\w+)([^>]*)>/g)) {
    if (text) {
      add(new Text(unescape(text)));
    } else if (slash) {
      if (tag === "table" && parent.nodeName === "TBODY") parent = parent.parentNode;
      assert.equal(tag.toUpperCase(), parent.nodeName);
      parent = parent.parentNode;
    } else {
      if (tag === "tr" && parent.nodeName === "TABLE") parent = add(new Element("tbody"));
      const element = add(new Element(tag));
      for (const [, name, , value] of attributes.matchAll(/([\w-]+)(?:=(["'])(.*?)\2)?/g)) {
        element.setAttribute(name, unescape(value ?? ""));
      }
      element.hidden = element.getAttribute("hidden") !== null;
      if (!["!doctype", "meta", "link"].includes(tag)) parent = element;
    }
  }
  document.changeCount = 0;
  return document;
}
