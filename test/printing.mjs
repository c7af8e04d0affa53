#!/usr/bin/env node
// Prints bench sheets from the built page, and reads each sheet of paper back.
import assert from "node:assert/strict";
import { withPage } from "./lib/chromium.mjs";
import { pagesOf } from "./lib/pdf.mjs";

const a4 = [8.27, 11.69];

// Ligatures, and where the lines happen to break, make no difference.
const plain = (text) => text.normalize("NFKD").replace(/\s/g, "");
const textOf = (runs) => plain(runs.map((run) => run.text).join(""));

async function openSheet(page, customer, cloth, lines) {
  await page.click("Mr. Ashworth");
  await page.click("New customer…");
  await page.type("dialog label:nth-of-type(1) input", customer);
  await page.type("dialog label:nth-of-type(2) input", cloth);
  await page.click("Save");
  for (const line of lines) {
    await page.type("#line", line);
    await page.enter();
  }

  await page.click("Bench sheet");
}

// The coat's page and the trousers' page each say whose they are.
await withPage(process.env.SITE, async (page) => {
  const lines = ["ss o 1/4", "sh l i 1/4", "cu u 1/2", "tb o 1/4", "th u 1"];
  await openSheet(page, "Ms. Vane", "Brown tweed", lines);
  const sheets = pagesOf(await page.print(...a4)).map(textOf);
  assert.equal(sheets.length, 2);
  for (const [at, step] of ["Side seam, both sides", "Trouser back, both sides"].entries()) {
    for (const words of [step, "Ms. Vane", "Brown tweed", "Fitting 1"]) {
      assert(sheets[at].includes(plain(words)), `Page ${at + 1} doesn't say "${words}".`);
    }
  }
});

// However the work falls over the pages, each starts with the whole heading, clear of what follows.
const longName = "Major-General Sir Reginald Featherstonehaugh, for his daughter’s wedding in June";
const codes = "bl cb ss ua fs fe sh nk ha fa cu ch wb ws wf wt wh tb ts st hp il ol th".split(" ");
const everySeam = codes.map((code) => `${code} i 1/8`);
const sides = ["ss", "ua", "fs", "fe", "sh", "ha", "fa", "cu", "ch"].map((code) => `${code} l i 1/4`);
const remarks = (start, count) => Array.from({ length: count }, (_, at) => `${start} (${at})`);
const papers = [a4, [8.5, 11], a4.toReversed(), [5.83, 8.27]];
for (
  const [customer, cloth, lines] of [
    ["Mr. Quill", "", []],
    ["Mr. Quill", "", [...everySeam, ...sides]],
    ["Ms. Vane", "Tweed", [...remarks("note pad", 45), ...remarks("hm", 45), "ws o 1/4"]],
    [`${longName}; ${longName}`, "Gray flannel, 13 oz, from the second bolt. ".repeat(3), everySeam],
  ]
) {
  await withPage(process.env.SITE, async (page) => {
    await openSheet(page, customer, cloth, lines);
    for (const paper of papers) {
      const sheets = pagesOf(await page.print(...paper));
      const heading = plain(`Bench sheet for ${customer}${cloth && `${cloth} · `}Fitting 1`);
      for (const [at, runs] of sheets.entries()) {
        const where = `Page ${at + 1} of ${lines.length} entries, on ${paper.join(" by ")} inches,`;
        assert(textOf(runs).startsWith(heading), `${where} doesn't start with the heading.`);
        const last = runs.find((_, at) => textOf(runs.slice(0, at + 1)).includes(heading));
        const below = runs.filter((run) => run.y < last.y);
        assert(below.length > 0, `${where} has only the heading.`);
        assert(below.every((run) => run.y + run.size < last.y), `${where} is covered.`);
      }

      const printed = sheets.map(textOf).join("");
      for (const line of lines.filter((it) => it.endsWith(")"))) {
        assert(printed.includes(plain(line.replace("note", ""))), `"${line}" wasn't printed.`);
      }
    }
  });
}
