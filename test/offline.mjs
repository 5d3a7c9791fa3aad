#!/usr/bin/env node
// After one visit, the built site has to work with no signal. A page test has no service worker, so
// this drives Chromium itself, and starts it afresh for each visit, as a phone in a pocket may.
import { visit, withSite } from "./support/browser.mjs";

async function keepBridge(tab, back) {
  await tab.click("[aria-label='Front: Ring nose']");
  await tab.click(`[aria-label='Back: ${back}']`);
  await tab.expectText(".verdict h2", "Bridge!");
  await tab.click(".dock .primary");
}

await withSite(async (site, profile) => {
  console.log("A first visit is enough to save the page.");
  await visit(profile, site.address, async tab => {
    await tab.expectText(".totals", "12 coins · 14 dies · 3 chains");
    await tab.waitFor(
      "navigator.serviceWorker.getRegistration().then(it => it?.active?.state)", "activated");
  });

  console.log("With a signal that carries nothing, it opens, and judges and keeps a coin.");
  site.isStalled = true;
  await visit(profile, site.address, async tab => {
    await keepBridge(tab, "Low moon");
    await tab.expectText(".totals", "13 coins · 14 dies · 2 chains");
  });

  console.log("With no signal, it has that coin, its styles and its sheets, and keeps another.");
  site.stop();
  await visit(profile, site.address, async tab => {
    await tab.expectText(".totals", "13 coins · 14 dies · 2 chains");
    await tab.waitFor("getComputedStyle(document.querySelector('.marker')).position", "relative");
    await keepBridge(tab, "Rim crack");
    await tab.expectText(".totals", "14 coins · 14 dies · 1 chain");
    await tab.click(".dock > .pair:last-child > button");
    await tab.expectText("td strong", "Ring nose + Rim crack");
  });

  console.log("So it does from a bookmark that names index.html.");
  await visit(profile, `${site.address}index.html`, async tab => {
    await tab.expectText(".totals", "14 coins · 14 dies · 1 chain");
  });
});
