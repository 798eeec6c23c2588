// Drives the built page in Chromium, for the settings that a page test can't change.
import { spawn } from "node:child_process";
import { once } from "node:events";
import { mkdtempSync, readFileSync, rmSync } from "node:fs";
import { createServer } from "node:http";
import { tmpdir } from "node:os";
import { extname, join } from "node:path";

const types = { ".css": "text/css", ".html": "text/html", ".js": "text/javascript" };

function serve(request, response) {
  const path = request.url === "/" ? "index.html" : request.url;
  try {
    const body = readFileSync(join(process.env.SITE, path));
    response.writeHead(200, { "content-type": types[extname(path)] ?? "image/svg+xml" }).end(body);
  } catch {
    response.writeHead(404).end();
  }
}

// Calls `use` with a tab. Chromium lays a page out for its zoom just as it does for a screen's scale.
export async function withTab(zoom, use) {
  const server = createServer(serve).listen(0, "127.0.0.1");
  await once(server, "listening");
  const profile = mkdtempSync(join(tmpdir(), "rota-"));
  const flags = [
    "--headless",
    "--no-sandbox",
    "--remote-debugging-pipe",
    `--user-data-dir=${profile}`,
    `--force-device-scale-factor=${zoom}`,
  ];
  const stdio = ["ignore", "ignore", "ignore", "pipe", "pipe"];
  const browser = spawn(process.env.CHROME_PATH ?? "chromium", flags, { stdio, timeout: 300_000 });
  const exited = once(browser, "exit");
  const command = connect(browser);
  try {
    const { targetId } = await command("Target.createTarget", { url: "about:blank" });
    const { sessionId } = await command("Target.attachToTarget", { targetId, flatten: true });
    const address = `http://127.0.0.1:${server.address().port}/`;
    await use(tabFor((method, params) => command(method, params, sessionId), address));
  } finally {
    command("Browser.close");
    await exited;
    server.close();
    rmSync(profile, { recursive: true, force: true, maxRetries: 5 });
  }
}

// The DevTools protocol, as JSON messages that each end in a zero byte.
function connect(browser) {
  const waiting = [];
  let unread = "";
  browser.stdio[4].setEncoding("utf8").on("data", (data) => {
    const messages = (unread + data).split("\0");
    unread = messages.pop();
    for (const message of messages.map((text) => JSON.parse(text))) waiting[message.id]?.(message);
  });

  return (method, params = {}, sessionId) =>
    new Promise((resolve, reject) => {
      const id = waiting.length;
      waiting.push(({ result, error }) => (error ? reject(Error(error.message)) : resolve(result)));
      browser.stdio[3].write(JSON.stringify({ id, method, params, sessionId }) + "\0");
    });
}

function tabFor(send, address) {
  // Runs a function in the page, once that has been drawn.
  async function run(code, ...args) {
    const expression = `(async () => {
      for (const _ of [1, 2]) await new Promise(requestAnimationFrame);
      return (${code})(...${JSON.stringify(args)});
    })()`;
    const reply = await send("Runtime.evaluate", { expression, awaitPromise: true, returnByValue: true });
    if (reply.exceptionDetails) throw Error(reply.exceptionDetails.exception.description);
    return reply.result.value;
  }

  // Opens the page on this notation, with the font size of the browser's settings.
  async function open({ text, fontSize, width }) {
    await send("Page.enable");
    await send("Page.setFontSizes", { fontSizes: { standard: fontSize } });
    await send("Emulation.setDeviceMetricsOverride", { width, height: 900, deviceScaleFactor: 0, mobile: false });
    const source = `localStorage.notation = ${JSON.stringify(JSON.stringify(text))}`;
    const { identifier } = await send("Page.addScriptToEvaluateOnNewDocument", { source });
    await send("Page.navigate", { url: address });
    await run(async () => {
      while (!document.querySelector("#notation")) await new Promise(requestAnimationFrame);
    });
    await send("Page.removeScriptToEvaluateOnNewDocument", { identifier });
  }

  return { run, open, type: (text) => send("Input.insertText", { text }) };
}
