// The pages that a test has open.
import { server } from "./api.mjs";
import { open } from "./browser.mjs";
import { until } from "./common.mjs";
import { parse } from "./dom.mjs";

export const tabs = [];

export async function openTab(address) {
  const tab = await open(address);
  tabs.push(tab);
  return tab;
}

// Returns a tab, once the refresh that its stream begins with is over.
export async function visit(path) {
  const tab = await openTab(server + path);
  await until(() => tab.refreshCount > 0);
  return tab;
}

// A hidden tab gives up its stream, which would otherwise keep the test from ending.
export function closeTabs() {
  for (const tab of tabs.splice(0)) tab.setHidden(true);
}

export const content = (document) => document.querySelector("main").innerHTML;

// What this tab would show if it were loaded again.
export const freshContent = async (tab) => content(parse(await (await fetch(tab.document.URL)).text()));
