#!/usr/bin/env node
// With forced colors, as in Windows' high contrast, nothing that matters may vanish. A page test
// can't force them. A part stands out if the screen's pixels contrast with how they'd be without it.
import assert from "node:assert/strict";
import { visit, withSite } from "./support/browser.mjs";
import { tour } from "./support/tour.mjs";

// In the page: compares two pictures, and counts the pixels that differ, and that do so by 3 to 1.
async function comparePictures(...pictures) {
  const linear = level => level <= 10 ? level / 3294.6 : ((level / 255 + 0.055) / 1.055) ** 2.4;
  const lightAt = (pixels, at) =>
    0.05 + 0.2126 * linear(pixels[at]) + 0.7152 * linear(pixels[at + 1]) + 0.0722 * linear(pixels[at + 2]);
  const [first, second] = await Promise.all(pictures.map(async base64 => {
    const image = await createImageBitmap(new Blob([Uint8Array.from(atob(base64), it => it.charCodeAt(0))]));
    const canvas = new OffscreenCanvas(image.width, image.height).getContext("2d");
    canvas.drawImage(image, 0, 0);
    return canvas.getImageData(0, 0, image.width, image.height).data;
  }));

  let changed = 0, contrasting = 0;
  for (let at = 0; at < first.length; at += 4) {
    const ratio = lightAt(first, at) / lightAt(second, at);
    if (ratio !== 1) changed += 1;
    if (Math.max(ratio, 1 / ratio) >= 3) contrasting += 1;
  }
  return { changed, contrasting };
}

// Counts what the part adds to the screen, by comparing it with a picture in which it's hidden.
async function measure(tab, selector, at) {
  const { name, clip } = await tab.run((selector, at) => {
    globalThis.part = document.querySelectorAll(selector)[at];
    part.scrollIntoView({ block: "center" });
    const { x, y, width, height } = part.getBoundingClientRect();
    return {
      name: part.closest("button")?.ariaLabel ?? part.classList[0] ?? part.textContent,
      clip: { x: Math.max(x - 12, 0), y: Math.max(y - 12, 0), width: width + 24, height: height + 24, scale: 1 },
    };
  }, selector, at);

  const pictures = [];
  for (const opacity of ["0", ""]) {
    await tab.run(opacity => {
      part.style.opacity = opacity;
      for (const animation of document.getAnimations()) animation.finish();
    }, opacity);
    pictures.push((await tab.send("Page.captureScreenshot", { clip, optimizeForSpeed: true })).data);
  }
  return { name, ...await tab.run(comparePictures, ...pictures) };
}

const faults = [];
const count = (tab, selector) => tab.run(it => document.querySelectorAll(it).length, selector);

// Most of each shape's pixels have to contrast. Those at its edge are blended, and may not.
async function expectVisible(tab, scene, selector) {
  const total = await count(tab, selector);
  for (let at = 0; at < total; at++) {
    const { name, changed, contrasting } = await measure(tab, selector, at);
    if (contrasting <= changed / 2) faults.push(`${scene}: ${name} is faint`);
  }
  return total;
}

// Being chosen has to add as much as a ring two pixels thick would, round a thumb-sized button.
async function expectChosenToShow(tab, scene, selector) {
  const total = await count(tab, `${selector}[aria-pressed=true]`);
  for (let at = 0; at < total; at++) {
    const chosen = await measure(tab, `${selector}[aria-pressed=true]`, at);
    await tab.run(() => part.ariaPressed = "mixed");
    const plain = await measure(tab, `${selector}[aria-pressed=mixed]`, 0);
    await tab.run(() => part.ariaPressed = "true");
    if (chosen.contrasting - plain.contrasting < 2 * 4 * 44) {
      faults.push(`${scene}: ${chosen.name} doesn't look chosen`);
    }
  }
  return total;
}

async function forceColors(tab, scheme) {
  await tab.send("Emulation.setDeviceMetricsOverride", { width: 360, height: 640, deviceScaleFactor: 1, mobile: true });
  await tab.send("Emulation.setEmulatedMedia", {
    features: [
      { name: "forced-colors", value: "active" },
      { name: "prefers-color-scheme", value: scheme },
      { name: "prefers-reduced-motion", value: "reduce" },
    ],
  });
}

async function tryBridgeAndSearch(tab, scheme) {
  await tab.press("Front: Ring nose", "Back: Low moon");
  assert.equal(await expectVisible(tab, scheme, ".lines path"), 12);
  assert.equal(await expectChosenToShow(tab, scheme, ".marker"), 2);
  await tab.press("Dismiss", "Find or add a front die", "Pellet", "Right");
  assert.equal(await expectVisible(tab, scheme, ".flaws .flaw"), 6);
  assert.equal(await expectChosenToShow(tab, scheme, "dialog button"), 2);
  await tab.press("Cancel");
}

// A sheet dims the diagram, so only what's in the sheet is judged then.
async function takeTour(tab, scheme) {
  for (const [name, presses] of tour) {
    await tab.press(...presses);
    const scene = `${scheme}, ${name}`;
    if (await count(tab, "dialog[open]") > 0) {
      await expectVisible(tab, scene, "dialog :is(.flaws .flaw, [role=option]:first-of-type small)");
      await expectChosenToShow(tab, scene, "dialog *");
    } else {
      await expectVisible(tab, scene, ".trial-line, [aria-pressed=true] bdi");
      await expectChosenToShow(tab, scene, "*");
    }
  }
}

await Promise.all(["dark", "light"].map(scheme => withSite((site, profile) =>
  visit(profile, site.address, async tab => {
    await forceColors(tab, scheme);
    await tryBridgeAndSearch(tab, scheme);
    await takeTour(tab, scheme);
  }))));

assert(faults.length === 0, [...new Set(faults)].join("\n"));
