#!/usr/bin/env node
// Prints bench sheets from the built page, and reads each sheet of paper back.
import assert from "node:assert/strict";
import { withPage } from "./lib/chromium.mjs";
import { pagesOf } from "./lib/pdf.mjs";

const a4 = [8.27, 11.69];

// Ligatures, and where the lines happen to break, make no difference.
const plain = (text) => text.normalize("NFKD").replace(/\s/g, "");
const textOf = (runs) => plain(runs.map((run) => run.text).join(""));

async function openSheet(page, customer, cloth, lines) {
  await page.click("Mr. Ashworth");
  await page.click("New customer…");
  await page.type("dialog label:nth-of-type(1) input", customer);
  await page.type("dialog label:nth-of-type(2) input", cloth);
  await page.click("Save");
  for (const line of lines) {
    await page.type("#line", line);
    await page.enter();
  }

  await page.click("Bench sheet");
}

// The coat's page and the trousers' page each say whose they are.
await withPage(process.env.SITE, async (page) => {
  const lines = ["ss o 1/4", "sh l i 1/4", "cu u 1/2", "tb o 1/4", "th u 1"];
  await openSheet(page, "Ms. Vane", "Brown tweed", lines);
  const sheets = pagesOf(await page.print(...a4)).map(textOf);
  assert.equal(sheets.length, 2);
  for (const [at, step] of ["Side seam, both sides", "Trouser back, both sides"].entries()) {
    for (const words of [step, "Ms. Vane", "Brown tweed", "Fitting 1"]) {
      assert(sheets[at].includes(plain(words)), `Page ${at + 1} doesn't say "${words}".`);
    }
  }
});
