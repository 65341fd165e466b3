#!/usr/bin/env node
// Forced colors hide nothing, since every element of every screen is painted as it is without them.
import assert from "node:assert/strict";
import { withPage } from "./support/browser.mjs";

// Each screen follows from the one before.
const screens = {
  "the start": async () => {},
  "the map with the focus": (page) => page.press("Tab", "Tab", "Tab", "Tab", "ArrowUp"),
  "a tile with the focus": (page) => page.press("Tab"),
  "a button with the focus": (page) => page.press(...Array(11).fill("Tab")),
  "a word with a pink letter and a missing one": (page) => page.press(..."hea"),
  "a warning": async (page) => {
    await page.press("Escape");
    await page.play("den");
    await page.press(..."spoon");
  },
  "a loss": (page) => page.press("Enter"),
  "Restart's question": (page) => page.click("Restart"),
  "a chosen dam": async (page) => {
    await page.run(() => [...document.querySelectorAll("dialog button")]
      .find((button) => button.textContent === "Restart").click());
    await page.settle();
    await page.click("Dam");
    await page.click("N");
  },
  "a built dam, and a word's rain": async (page) => {
    await page.click("Build");
    await page.play("shore");
    await page.press(..."wing");
  },
  "a finish": async (page) => {
    await page.press("Enter");
    await page.play("pod");
  },
  "the lakes": (page) => page.click("Lakes"),
  "the help": async (page) => {
    await page.click("Close");
    await page.click("How to play");
  },
};

// The rack's letters in use are meant to differ, and contrast_case.mjs checks those.
function paints() {
  const properties = [
    "color", "background-color", "background-image", "border-color", "outline", "box-shadow",
    "text-shadow", "fill", "stroke", "opacity", "visibility",
  ];
  const elements = document.querySelectorAll(":not(head, head *, .rack:not(.choosing) [aria-pressed=true])");
  return [...elements].flatMap((element) => ["", "::after", "::backdrop"].flatMap((part) => {
    const style = getComputedStyle(element, part);
    if (part === "::after" && style.content === "none") return [];
    if (part === "::backdrop" && !element.matches("dialog")) return [];
    const name = [element.localName, ...element.classList].join(".") + part;
    return properties.map((property) => `${name} { ${property}: ${style.getPropertyValue(property)} }`);
  }));
}

const changes = [];
await withPage(async (page) => {
  for (const scheme of ["dark", "light"]) {
    await page.setColors(scheme, false);
    await page.open(1280, 800);
    for (const [name, reach] of Object.entries(screens)) {
      await reach(page);
      await page.setColors(scheme, true);
      const forced = await page.run(paints);
      await page.setColors(scheme, false);
      const usual = await page.run(paints);
      const changed = forced.filter((paint, at) => paint !== usual[at]);
      if (changed.length > 0) changes.push(`${scheme}, ${name}: ${changed.length}, as in ${changed[0]}`);
    }
  }
});

assert.deepEqual(changes, []);
