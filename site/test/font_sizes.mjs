#!/usr/bin/env node
// The page at other font sizes than the browser's usual 16 pixels.
import assert from "node:assert/strict";
import { readFileSync } from "node:fs";
import { withTab } from "./chromium.mjs";

const example = readFileSync(new URL("../src/example.rota", import.meta.url), "utf8");

// In the page: the line that each match is level with, or null if it's level with none.
async function linesBeside(selector) {
  const middle = (box) => box.top + box.height / 2;
  const lines = [];
  for (const element of document.querySelectorAll(selector)) {
    // The field only draws the lines that are in view.
    element.scrollIntoView({ block: "center" });
    for (const _ of [1, 2, 3]) await new Promise(requestAnimationFrame);
    const box = element.getBoundingClientRect();
    const line = [...document.querySelectorAll(".editor [data-line]")].find((row) => {
      const own = row.getBoundingClientRect();
      return Math.abs(middle(own) - middle(box)) < 2 && box.height < own.height + 2;
    });
    lines.push(line ? Number(line.dataset.line) : null);
  }

  return lines;
}

// In the page: selects the whole of a line.
function selectLine(line) {
  const field = document.querySelector("#notation");
  const lines = field.value.split("\n");
  const end = lines.slice(0, line).join("\n").length;
  field.focus();
  field.setSelectionRange(end - lines[line - 1].length, end);
  field.dispatchEvent(new KeyboardEvent("keyup", { bubbles: true }));
}

await withTab(1, async (tab) => {
  for (const fontSize of [16, 20, 24, 12]) {
    console.log(`The example, with a font of ${fontSize} pixels`);
    await tab.open({ text: example, fontSize, width: 1400 });
    assert.equal(await tab.run(() => getComputedStyle(document.documentElement).fontSize), `${fontSize}px`);
    assert.deepEqual(await tab.run(linesBeside, ".note"), [18, 19, 21, 24, 25, 26]);
    await tab.run(selectLine, 46);
    assert.deepEqual(await tab.run(linesBeside, ".band.chosen"), [46]);
    await tab.type("  Nina: Tbar");
    assert.deepEqual(await tab.run(linesBeside, ".note .mistake"), [46]);
  }
});

// Each of these lines gets a gap or a mistake. An error that grows by the line shows at the last.
const farLines = [49, 50, 333, 2000];

function withFarLines(body) {
  const lines = example.trimEnd().split("\n");
  farLines.forEach((line, place) => (lines[line - 1] = `${place + 1} Mar: ${body}`));
  return Array.from(lines, (line) => line ?? "").join("\n");
}

// In the page: the line that each count or mistake says that it's for.
function linesOfNotes() {
  return [...document.querySelectorAll(".note")].map((note) => Number(note.ariaLabel.match(/\d+/)));
}

// Chromium's font sizes go from 9 to 72 pixels. Some zooms give a row a fraction of a pixel.
const settings = [
  { zoom: 1, fontSize: 9, width: 1400 },
  { zoom: 1, fontSize: 72, width: 2400 },
  { zoom: 0.6667, fontSize: 17, width: 1400 },
  { zoom: 0.9, fontSize: 13, width: 390 },
  { zoom: 1.1, fontSize: 16, width: 1400 },
  { zoom: 1.75, fontSize: 24, width: 390 },
];

for (const { zoom, fontSize, width } of settings) {
  await withTab(zoom, async (tab) => {
    for (const body of ["Chair needs 9 late", "Nobody off"]) {
      console.log(`“${body}”, with a font of ${fontSize}, a width of ${width} and a zoom of ${zoom}`);
      await tab.open({ text: withFarLines(body), fontSize, width });
      await tab.run(() => document.querySelector(".switch button").click());
      const lines = await tab.run(linesOfNotes);
      assert.deepEqual(lines.slice(-farLines.length), farLines);
      for (const part of [".band", ".note :last-child"]) {
        assert.deepEqual(await tab.run(linesBeside, part), lines);
      }
    }
  });
}

// In the page: how many days the grid has room for beside its headings, if none of those is cut off.
function daysBesideHeadings() {
  const headings = [...document.querySelectorAll(".season tbody th")];
  if (headings.some((heading) => heading.scrollWidth > heading.clientWidth)) return 0;
  const room = document.querySelector("#season").clientWidth - headings[0].offsetWidth;
  return room / document.querySelector(".days th").offsetWidth;
}

await withTab(1, async (tab) => {
  for (const [fontSize, width] of [[12, 390], [24, 390], [24, 320], [32, 390]]) {
    console.log(`The grid on a phone, with a font of ${fontSize} and a width of ${width}`);
    await tab.open({ text: example.replaceAll("Gondola", "Gletscherbahn"), fontSize, width });
    assert.ok((await tab.run(daysBesideHeadings)) >= 5);
  }
});

// In the page: the totals that have neither a column's heading nor a label inside their own cell.
function unlabeledTotals() {
  const cells = [...document.querySelectorAll(".totals tbody td:not(:first-child)")];
  const isLabeled = (cell) => {
    const [own, label] = [getComputedStyle(cell), getComputedStyle(cell, "::before")];
    const labelStart = parseFloat(own.paddingLeft) + parseFloat(label.marginLeft);
    return own.display === "table-cell" || (label.content !== "none" && labelStart >= 0);
  };
  return { cells: cells.length, unlabeled: cells.filter((cell) => !isLabeled(cell)).length };
}

// The table's rows become cards at a width that depends on the font size.
await withTab(1, async (tab) => {
  for (const [fontSize, width] of [[16, 390], [16, 768], [16, 769], [24, 1152], [24, 1153]]) {
    console.log(`The totals, with a font of ${fontSize} and a width of ${width}`);
    await tab.open({ text: example, fontSize, width });
    await tab.run(() => document.querySelector("[role=tab]:last-of-type").click());
    assert.deepEqual(await tab.run(unlabeledTotals), { cells: 13 * 7, unlabeled: 0 });
  }
});
