#!/usr/bin/env node
// On a screen that's narrowed by zooming, no scene may break a word, scroll sideways, or cut off or
// shrink a control. A page test can't see where a line breaks, so this drives Chromium itself.
import assert from "node:assert/strict";
import { visit, withSite } from "./support/browser.mjs";
import { tour } from "./support/tour.mjs";

// In the page.
function findFaults(screenWidth) {
  const faults = [];
  const isShown = part => part.checkVisibility({ visibilityProperty: true }) && !part.closest(".sr-only");
  const isOffScreen = box => box.left < 0 || box.right > screenWidth;

  const texts = document.createTreeWalker(document.body, NodeFilter.SHOW_TEXT);
  for (let text; text = texts.nextNode();) {
    if (!isShown(text.parentElement)) continue;
    for (const { 0: word, index } of text.data.matchAll(/\p{L}+/gu)) {
      const range = new Range();
      range.setStart(text, index);
      range.setEnd(text, index + word.length);
      const lines = new Set([...range.getClientRects()].map(piece => piece.top));
      if (lines.size > 1) faults.push(`"${word}" is broken`);
      const button = text.parentElement.closest("button")?.getBoundingClientRect();
      if (range.getBoundingClientRect().right > button?.right) faults.push(`"${word}" leaves its button`);
    }
  }

  for (const button of [...document.querySelectorAll("button")].filter(isShown)) {
    const box = button.getBoundingClientRect(), name = button.ariaLabel ?? button.textContent;
    if (isOffScreen(box)) faults.push(`${name} is off the screen`);
    if (Math.min(box.width, box.height) < 44) faults.push(`${name} is too small`);
  }

  for (const part of document.querySelectorAll("html, body *")) {
    const canScroll = part.tagName === "HTML" || /auto|scroll/.test(getComputedStyle(part).overflowX);
    if (canScroll && part.scrollWidth > part.clientWidth) {
      faults.push(`${part.className || part.tagName} scrolls sideways`);
    }
  }
  return faults;
}

// A zoomed window on a desktop also loses some of its width to scroll bars.
const screens = [
  { width: 277, height: 492, mobile: true },
  { width: 277, height: 492, mobile: false },
  { width: 320, height: 568, mobile: true },
];

const faults = new Set();
await Promise.all(screens.map(screen => withSite((site, profile) =>
  visit(profile, site.address, async tab => {
    await tab.send("Emulation.setDeviceMetricsOverride", { ...screen, deviceScaleFactor: 1 });
    await tab.send("Emulation.setEmulatedMedia", { features: [{ name: "prefers-reduced-motion", value: "reduce" }] });
    await tab.expectText(".totals", "12 coins · 14 dies · 3 chains");
    for (const [name, presses] of tour) {
      await tab.press(...presses);
      for (const fault of await tab.run(findFaults, screen.width)) {
        faults.add(`${screen.width} wide${screen.mobile ? "" : " with scroll bars"}, ${name}: ${fault}`);
      }
    }
  }))));

assert(faults.size === 0, [...faults].join("\n"));
