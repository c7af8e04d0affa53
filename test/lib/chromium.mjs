// Opens the built site in Chromium, since a page test can't split a printout into sheets of paper.
import { spawn } from "node:child_process";
import { once } from "node:events";
import { mkdtempSync, rmSync } from "node:fs";
import { readFile } from "node:fs/promises";
import { createServer } from "node:http";
import { tmpdir } from "node:os";
import { extname, join } from "node:path";
import { setTimeout as sleep } from "node:timers/promises";

const mediaTypes = { ".html": "text/html", ".css": "text/css", ".js": "text/javascript" };

function serve(site) {
  return createServer(async (request, response) => {
    const path = join(site, request.url === "/" ? "index.html" : request.url);
    const body = await readFile(path).catch(() => null);
    response.writeHead(body ? 200 : 404, { "content-type": mediaTypes[extname(path)] ?? "" });
    response.end(body);
  }).listen(0, "127.0.0.1");
}

// Returns a function that sends a command of the DevTools protocol, and waits for its result.
function connect(browser) {
  const waiting = [];
  let unread = "";
  browser.stdio[4].setEncoding("utf8").on("data", (text) => {
    const messages = (unread + text).split("\0");
    unread = messages.pop();
    for (const message of messages.map((it) => JSON.parse(it))) waiting[message.id]?.(message);
  });

  return (method, params = {}, sessionId) => new Promise((resolve, reject) => {
    const id = waiting.length;
    waiting.push(({ result, error }) => (error ? reject(new Error(error.message)) : resolve(result)));
    browser.stdio[3].write(JSON.stringify({ id, method, params, sessionId }) + "\0");
  });
}

function drive(send) {
  // Tries an expression until it's true, since the page may still be loading.
  async function until(expression) {
    for (let tries = 0; tries < 600; tries++) {
      if ((await send("Runtime.evaluate", { expression })).result.value === true) return;
      await sleep(100);
    }

    throw new Error(`This never came true: ${expression}`);
  }

  return {
    click: (label) => until(`{
      const found = [...document.querySelectorAll("button")]
        .find((it) => it.textContent === ${JSON.stringify(label)});
      found?.click();
      found !== undefined;
    }`),
    async type(field, text) {
      await until(`document.querySelector(${JSON.stringify(field)})?.focus(),
        document.activeElement.matches(${JSON.stringify(field)})`);
      await send("Input.insertText", { text });
    },
    enter: () => send("Input.dispatchKeyEvent", { type: "keyDown", key: "Enter", text: "\r" }),
    async print(paperWidth, paperHeight) {
      const { data } = await send("Page.printToPDF", { paperWidth, paperHeight });
      return Buffer.from(data, "base64");
    },
  };
}

export async function withPage(site, use) {
  const server = serve(site);
  await once(server, "listening");
  const profile = mkdtempSync(join(tmpdir(), "fitting-room-"));
  const browser = spawn(
    process.env.CHROME ?? process.env.CHROME_PATH ?? "chromium",
    ["--headless", "--no-sandbox", "--remote-debugging-pipe", `--user-data-dir=${profile}`],
    { stdio: ["ignore", "ignore", "ignore", "pipe", "pipe"], timeout: 300_000 },
  );
  const [send, exited] = [connect(browser), once(browser, "exit")];
  try {
    const url = `http://127.0.0.1:${server.address().port}/`;
    const { targetId } = await send("Target.createTarget", { url });
    const { sessionId } = await send("Target.attachToTarget", { targetId, flatten: true });
    await use(drive((method, params) => send(method, params, sessionId)));
  } finally {
    send("Browser.close");
    await exited;
    server.close();
    rmSync(profile, { recursive: true, force: true, maxRetries: 10 });
  }
}
