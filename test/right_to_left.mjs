#!/usr/bin/env node
// Measures where Chromium draws each letter, on the page and in saved pictures.
import { bornIn1967, report, withTab } from "./chromium.mjs";

// This runs in the page. Along any line, each piece has to be to the right of the one before it,
// where a piece is a color, a Hebrew or Arabic name, or any other letter. Such a name has to
// run from right to left.
function findMixUps() {
  const name = /^[א-תء-ي]+( [א-תء-ي]+)*/;
  const isInline = (it) => !it.matches("text, :root") && getComputedStyle(it).display === "inline";
  const pieces = [];
  const walker = document.createTreeWalker(document.documentElement);
  for (let node; node = walker.nextNode();) {
    let line = node.parentElement;
    while (isInline(line)) line = line.parentElement;
    if (node.matches?.(".swatch")) {
      pieces.push({ line, text: "■", boxes: [node.getBoundingClientRect()] });
    }

    for (let at = 0; node.nodeType === Node.TEXT_NODE && at < node.length;) {
      const text = node.data.slice(at).match(name)?.[0] ?? node.data[at];
      const boxes = [...text].flatMap((letter, i) => {
        const range = new Range();
        range.setStart(node, at + i);
        range.setEnd(node, at + i + 1);
        return /[\s\p{Cf}]/u.test(letter) ? [] : [range.getBoundingClientRect()];
      }).filter((box) => box.width > 0);
      if (boxes.length > 0) pieces.push({ line, text, boxes });
      at += text.length;
    }
  }

  const areLevel = (a, b) => a.top < b.top + b.height / 2 && b.top + b.height / 2 < a.bottom;
  const faults = pieces.some((it) => name.test(it.text)) ? [] : ["no name shows"];
  pieces.forEach(({ line, text, boxes }, i) => {
    const before = pieces[i - 1]?.line === line ? pieces[i - 1].boxes : [];
    if (before.some((a) => boxes.some((b) => areLevel(a, b) && b.left < a.left - 1))) {
      faults.push(`"${text}" is left of "${pieces[i - 1].text}" in "${line.textContent}"`);
    }

    if (boxes.slice(1).some((box, n) => areLevel(boxes[n], box) && box.left > boxes[n].left + 1)) {
      faults.push(`"${text}" runs from left to right`);
    }
  });

  return faults;
}

// The longest wraps in a picture. The last is as it's often pasted, after a mark that turns the
// rest of the line around.
const rightToLeft = [
  "דוד", "שרה", "תל אביב", "بيروت", "نور", "בית הספר היסודי הממלכתי על שם חיים נחמן ביאליק בחיפה",
  "\u202bמרכז הלימודים העירוני הישן",
];
const leftToRight = ["Ann", "2 Cats", "42", "(Rex)"];

// Each theme has names of both kinds, which often overlap and start together.
function anyLife(seed) {
  const below = (limit) => (seed = (seed + 1) * 48271 % 2147483647) % limit;
  const spans = ["home", "school", "job", "companion"].flatMap((theme) => {
    return [rightToLeft, leftToRight, rightToLeft, rightToLeft].map((names) => {
      const from = 1975 + 8 * below(6);
      return [theme, names[below(names.length)], from, below(2) && from + 8 * below(3)];
    });
  });

  return bornIn1967(spans);
}

await withTab(async (tab) => {
  const check = async (place) => report(place, await tab.run(findMixUps));

  for (const [home, job] of [["חיפה", "בנק"], ["بيروت", "مصرف"]]) {
    await tab.open(bornIn1967([["home", home, 1991], ["job", job, 1991]]));
    await tab.click("[role=tab]", "Chapters");
    await check("Chapters");
    await tab.click(".chapter", "Began:");
    await tab.waitFor("dialog .swatch");
    await check("a chapter's dialog");
  }

  for (const arrangement of ["Weeks", "Chapters"]) {
    await tab.open(bornIn1967([
      ["home", "Hackney", 1991, 2009],
      ["home", "Oxford", 2009],
      ["job", "Bank", 1991, 2009],
      ["job", "College", 2009],
      ["companion", "David", 1993],
      ["companion", "דוד", 2000],
    ]));
    await tab.click("[role=tab]", arrangement);
    await tab.openPicture();
    const text = await tab.run(() => document.rootElement.textContent);
    const hasLabel = /דוד\P{L}*470 weeks/u.test(text);
    report(`a picture of ${arrangement}`, hasLabel ? [] : ["דוד doesn't have 470 weeks"]);
    await check(`a picture of ${arrangement}`);
  }

  for (let seed = 0; seed < 3; seed++) {
    const life = anyLife(seed);
    for (const arrangement of ["Weeks", "Chapters", ["Homes", "Jobs", "Companions"][seed]]) {
      const place = `life ${seed} in ${arrangement}`;
      await tab.open(life);
      await tab.click("[role=tab]", arrangement);
      for await (const shown of tab.showEachCard()) await check(`${place}, ${shown}`);
      await tab.openPicture();
      await check(`a picture of ${place}`);
    }

    await tab.open(life);
    await tab.click("button.span");
    await check(`life ${seed}, a span's form`);
  }
});
