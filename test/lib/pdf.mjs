// Reads the words off a PDF that Chromium wrote. It knows no more of the format than that takes.
import { inflateSync } from "node:zlib";

// Returns each page's runs of text from the top down. `y` is a run's baseline and `size` its height,
// in points from the foot of the page.
export function pagesOf(pdf) {
  const objects = new Map(
    [...pdf.toString("latin1").matchAll(/(\d+) 0 obj\n(.*?)\nendobj/gs)].map((it) => [it[1], it[2]]),
  );
  const linked = (object, name) => objects.get(object.match(`/${name} (\\d+) 0 R`)[1]);
  return [...objects.values()].filter((object) => /^<<\/Type \/Page\s/.test(object)).map((page) =>
    runsIn(
      streamOf(linked(page, "Contents")),
      (font) => readerOf(streamOf(linked(linked(page, font), "ToUnicode"))),
    ).sort((first, second) => second.y - first.y)
  );
}

function streamOf(object) {
  return inflateSync(Buffer.from(object.match(/stream\n(.*)\nendstream/s)[1], "latin1")).toString();
}

// Returns a function that turns a font's glyphs, which are in hex, into text.
function readerOf(map) {
  const found = new Map(), number = (hex) => parseInt(hex, 16);
  for (const [, glyph, hex] of map.matchAll(/^<(\w+)> <(\w{4,})>$/gm)) {
    found.set(number(glyph), String.fromCharCode(...hex.match(/..../g).map(number)));
  }

  for (const range of map.matchAll(/^<(\w+)> <(\w+)> <(\w+)>$/gm)) {
    const [first, last, code] = range.slice(1).map(number);
    for (let at = first; at <= last; at++) found.set(at, String.fromCharCode(code + at - first));
  }

  const width = map.match(/begincodespacerange\n<(\w+)>/)[1].length;
  return (hex) =>
    hex.match(RegExp(`\\w{${width}}`, "g")).map((glyph) => found.get(number(glyph)) ?? "").join("");
}

function runsIn(content, readerFor) {
  const runs = [], saved = [], readers = {};
  let place = [1, 0, 0, 1, 0, 0], read, size;
  for (const line of content.split("\n")) {
    const words = line.split(" "), [a, b, c, d, x, y] = words.map(Number);
    const apply = (x, y, moves) =>
      [0, 1].map((axis) => x * place[axis] + y * place[axis + 2] + moves * place[axis + 4]);
    switch (words.at(-1)) {
      case "q": saved.push(place); break;
      case "Q": place = saved.pop(); break;
      case "cm": place = [...apply(a, b, 0), ...apply(c, d, 0), ...apply(x, y, 1)]; break;
      case "Tf": [read, size] = [readers[words[0]] ??= readerFor(words[0].slice(1)), b]; break;
      case "Tm": runs.push({ y: apply(x, y, 1)[1], size: size * Math.abs(place[3]), text: "" }); break;
      case "Tj": runs.at(-1).text += read(words.at(-2));
    }
  }

  return runs;
}
