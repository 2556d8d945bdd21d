#!/usr/bin/env node
// Looks at the pixels that Chromium paints in high-contrast mode.
import { report, withTab } from "./chromium.mjs";

// This runs in the page, and gives the color in the middle of each match, in a screenshot.
async function readPixels(png, selector) {
  const bytes = Uint8Array.from(atob(png), (it) => it.charCodeAt());
  const picture = await createImageBitmap(new Blob([bytes]));
  const canvas = new OffscreenCanvas(picture.width, picture.height).getContext("2d");
  canvas.drawImage(picture, 0, 0);
  return [...document.querySelectorAll(selector)].map((element) => {
    const { x, y, width, height } = element.getBoundingClientRect();
    const [red, green, blue] = canvas.getImageData(x + width / 2, y + height / 2, 1, 1).data;
    return {
      beside: element.parentElement.textContent,
      given: element.getAttribute("style").match(/rgb\(.*?\)/)[0],
      painted: `rgb(${red}, ${green}, ${blue})`,
    };
  });
}

await withTab(async (tab) => {
  async function look(selector) {
    // A dialog fades in.
    await tab.run(() => Promise.allSettled(document.getAnimations().map((it) => it.finished)));
    const { data } = await tab.send("Page.captureScreenshot");
    return tab.run(readPixels, data, selector);
  }

  async function expectWhitbysGreen(place, selector) {
    const { painted } = (await look(selector)).find((it) => it.beside.includes("Whitby"));
    report(place, painted === "rgb(31, 138, 120)" ? [] : [`Whitby has ${painted}`]);
  }

  // Whatever the page gives a color is painted in it, and the tiles and lines keep theirs.
  async function expectEveryColor(place, within) {
    const marks = await look(`${within} [style*=color]`);
    report(place, marks.filter((it) => it.painted !== it.given).map((it) => {
      return `${it.beside} has ${it.painted}, and not ${it.given}`;
    }));
    report(place, await tab.run((selector) => {
      return [...document.querySelectorAll(selector)].flatMap((element) => {
        const given = new Option().style;
        given.color = element.getAttribute("stroke");
        return getComputedStyle(element).stroke === given.color ? [] : [`${given.color} is lost`];
      });
    }, `${within} [stroke^='#']`));
  }

  await tab.resize(1280, 1400);
  for (const scheme of ["light", "dark"]) {
    await tab.setMedia({ "forced-colors": "active", "prefers-color-scheme": scheme });
    await tab.open();
    await expectWhitbysGreen(`${scheme}, the list of spans`, ".span .swatch");
    await tab.focus(".picker");
    for (let year = 0; year <= 50; year++) await tab.press("ArrowUp");
    await expectWhitbysGreen(`${scheme}, the first week's card`, ".week-card .swatch");
    await tab.click("[role=tab]", "Chapters");
    await expectWhitbysGreen(`${scheme}, the chapters' notes`, ".reasons .swatch");
    await tab.click("[role=tab]", "Homes");
    await expectWhitbysGreen(`${scheme}, the names' buttons`, "button .swatch");
    await tab.focus("#heap-0");
    await expectWhitbysGreen(`${scheme}, a chart's key`, ".line-key .sample");

    await tab.open();
    for (const arrangement of ["Weeks", "Homes", "Schools", "Jobs", "Companions", "Chapters"]) {
      const place = `${scheme}, ${arrangement}`;
      await tab.click("[role=tab]", arrangement);
      await expectEveryColor(place, "body");
      for await (const shown of tab.showEachCard()) {
        await expectEveryColor(`${place}, ${shown}`, ".hover-card");
      }

      await tab.focus(".masthead");
    }

    await tab.click(".chapter", "Lisbon");
    await expectEveryColor(`${scheme}, a chapter's dialog`, "dialog");
    await tab.open();
    await tab.click("[role=tab]", "Homes");
    await tab.click("[aria-pressed]", "Whitby");
    await expectEveryColor(`${scheme}, following a name`, "body");
  }
});
