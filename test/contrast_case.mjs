#!/usr/bin/env node
// With forced colors, as in a high-contrast theme, a game can still be read from the screen's pixels.
import assert from "node:assert/strict";
import { withPage } from "./support/browser.mjs";

// For each match: its text, its darkest and lightest luminance, and how light its middle is.
async function look(page, selector) {
  return page.run(async (picture, selector) => {
    const bytes = Uint8Array.from(atob(picture), (byte) => byte.charCodeAt(0));
    const bitmap = await createImageBitmap(new Blob([bytes]));
    const pen = new OffscreenCanvas(bitmap.width, bitmap.height).getContext("2d");
    pen.drawImage(bitmap, 0, 0);
    const linear = (value) => (value / 255) ** 2.2;
    const luminances = (x, y, width, height) => {
      const { data } = pen.getImageData(x, y, width, height);
      return Array.from({ length: data.length / 4 }, (_, at) => {
        const [red, green, blue] = [...data.slice(4 * at, 4 * at + 3)].map(linear);
        return 0.2126 * red + 0.7152 * green + 0.0722 * blue;
      });
    };

    return [...document.querySelectorAll(selector)].map((element) => {
      const { x, y, width, height } = element.getBoundingClientRect();
      const inner = luminances(x + width / 4, y + height / 4, width / 2, height / 2);
      const [middle] = luminances(x + width / 2, y + height / 2, 1, 1);
      const [darkest, lightest] = [Math.min(...inner), Math.max(...inner)];
      return { text: element.textContent, darkest, lightest, middle };
    });
  }, await page.picture(), selector);
}

const contrast = (one, other) => (Math.max(one, other) + 0.05) / (Math.min(one, other) + 0.05);

async function earnedStars(page, selector, earned) {
  return (await look(page, selector)).filter((star) => contrast(star.middle, earned) < 1.5).length;
}

const failures = [];
await withPage(async (page) => {
  for (const scheme of ["dark", "light"]) {
    const expect = (what, holds) => holds || failures.push(`${scheme}: ${what}`);
    await page.setColors(scheme, true);
    await page.open(1280, 800);
    await page.play("shore wing");

    const bars = await look(page, ".bar"), [panel] = await look(page, ".panel");
    expect("three bars show", bars.filter((bar) => contrast(bar.middle, panel.middle) > 2).length === 3);
    const [one, other] = (await look(page, ".rack .tile")).filter((tile) => tile.text === "P");
    expect("the two Ps differ", contrast(one.lightest, other.lightest) > 1.5);

    await page.press(..."si");
    const used = await look(page, ".rack [aria-pressed=true]");
    expect("S and I can be read", used.filter((it) => contrast(it.darkest, it.lightest) > 4.5).length === 2);

    await page.press("Escape");
    await page.play("sign cap con aid");
    const [{ middle: earned }] = await look(page, ".outcome .stars span");
    expect("the outcome has two stars", await earnedStars(page, ".outcome .stars span", earned) === 2);

    await page.click("Lakes");
    expect("the lake has two stars", await earnedStars(page, "[aria-current=true] .stars span", earned) === 2);
    expect("no other lake has any", await earnedStars(page, ".place .stars span", earned) === 2);
    const [name] = await look(page, "[aria-current=true] strong");
    expect("the lake's name can be read", contrast(name.darkest, name.lightest) > 4.5);
  }
});

assert.deepEqual(failures, []);
