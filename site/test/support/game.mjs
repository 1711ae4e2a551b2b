// Plays the built site in Chromium. A page test has no real worker, and can't hold Ctrl as it turns the wheel.
import { spawn } from "node:child_process";
import { once } from "node:events";
import { existsSync, mkdtempSync, readFileSync, rmSync } from "node:fs";
import { createServer } from "node:http";
import { tmpdir } from "node:os";
import { extname, join } from "node:path";
import { setTimeout as sleep } from "node:timers/promises";

export { sleep };

const types = { ".html": "text/html", ".js": "text/javascript", ".svg": "image/svg+xml" };

// A connection is a function that's given each response, and a way to send the file that was asked for.
export const healthy = (_response, send) => send();
export const slow = (ms) => (_response, send) => setTimeout(send, ms);
let connection = healthy;

const server = createServer((request, response) => {
  const file = join(process.env.SITE, request.url === "/" ? "index.html" : request.url);
  response.setHeader("content-type", types[extname(file)] ?? "application/octet-stream");
  response.setHeader("cache-control", "no-store");
  connection(response, () => (existsSync(file) ? response.end(readFileSync(file)) : response.writeHead(404).end()));
});

await once(server.listen(0, "127.0.0.1"), "listening");

const profile = mkdtempSync(join(tmpdir(), "moths-"));
const chromium = spawn(
  process.env.CHROME_PATH ?? process.env.CHROME ?? "chromium",
  ["--headless", "--no-sandbox", "--disable-gpu", "--remote-debugging-pipe", `--user-data-dir=${profile}`],
  { stdio: ["ignore", "ignore", "ignore", "pipe", "pipe"] },
);

// Chromium's messages each end with a zero byte, and it quits when its pipe closes.
const answers = new Map();
let unread = "";
chromium.stdio[4].setEncoding("utf8").on("data", (text) => {
  const messages = (unread + text).split("\0");
  unread = messages.pop();
  for (const message of messages.map((each) => JSON.parse(each))) answers.get(message.id)?.(message);
});

async function ask(method, params = {}, sessionId) {
  const id = answers.size + 1;
  chromium.stdio[3].write(JSON.stringify({ id, method, params, sessionId }) + "\0");
  const { result, error } = await new Promise((resolve) => answers.set(id, resolve));
  if (error || result.exceptionDetails) throw new Error(JSON.stringify(error ?? result.exceptionDetails));
  return result;
}

// Opens one of this folder's saves in a browser of its own. site/src/ui/game.tests says what each holds.
export async function openSave(name) {
  connection = healthy;
  const { browserContextId } = await ask("Target.createBrowserContext");
  const { targetId } = await ask("Target.createTarget", { url: "about:blank", browserContextId });
  const { sessionId } = await ask("Target.attachToTarget", { targetId, flatten: true });
  const run = async (expression) =>
    (await ask("Runtime.evaluate", { expression, returnByValue: true, awaitPromise: true }, sessionId)).result.value;
  const button = (name) => `[...document.querySelectorAll("button")].find(
    (it) => (it.ariaLabel ?? it.textContent) === ${JSON.stringify(name)} && !it.disabled)`;

  const tab = {
    can: (name) => run(`${button(name)} !== undefined`),
    box: (selector) => run(`document.querySelector("${selector}").getBoundingClientRect().toJSON()`),
    texts: (selector) => run(`[...document.querySelectorAll("${selector}")].map((it) => it.textContent)`),
    saved: () => run("localStorage.season"),
    close: () => ask("Target.disposeBrowserContext", { browserContextId }),
    async waitFor(name) {
      const deadline = performance.now() + 30_000;
      while (!(await tab.can(name))) {
        if (performance.now() > deadline) throw new Error(`"${name}" didn't come in 30 seconds`);
        await sleep(20);
      }
    },
    async press(...names) {
      for (const name of names) {
        await tab.waitFor(name);
        await run(`${button(name)}.click()`);
      }
    },
    // Turns the wheel by notches toward the player, over the middle of the street.
    async turnWheel(notches, { withCtrl }) {
      const { x, y, width, height } = await tab.box(".stage");
      const wheel = { type: "mouseWheel", x: x + width / 2, y: y + height / 2, deltaX: 0, deltaY: 100 * notches };
      await ask("Input.dispatchMouseEvent", { ...wheel, modifiers: withCtrl ? 2 : 0 }, sessionId);
      await run("new Promise((drawn) => requestAnimationFrame(() => requestAnimationFrame(drawn)))");
    },
    // Gives the seconds that the dawn took to come over that connection, which then stays as it is.
    async putOutLamps(over) {
      connection = over;
      const start = performance.now();
      await tab.press("Put out the lamps");
      await tab.waitFor("Skip to the end");
      return (performance.now() - start) / 1000;
    },
  };

  const save = readFileSync(new URL(name, import.meta.url), "utf8");
  const source = `localStorage.season = ${JSON.stringify(save)}`;
  await ask("Page.enable", {}, sessionId);
  await ask("Page.addScriptToEvaluateOnNewDocument", { source }, sessionId);
  await ask("Page.navigate", { url: `http://127.0.0.1:${server.address().port}/` }, sessionId);
  return tab;
}

// Opens the marked dusk, and scatters the moths.
export async function openDusk() {
  const tab = await openSave("marked_dusk.json");
  await tab.press("Scatter the rest");
  await tab.waitFor("Put out the lamps");
  return tab;
}

// Runs a script's steps, and then ends the browser, the server and the script.
export async function play(steps) {
  try {
    await steps();
  } catch (error) {
    console.error(error);
    process.exitCode = 1;
  }

  ask("Browser.close");
  await once(chromium, "exit");
  rmSync(profile, { recursive: true, force: true, maxRetries: 10 });
  process.exit();
}
