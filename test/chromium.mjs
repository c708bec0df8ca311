// For the scripts in this folder: drives a tab of Chromium in real time, which a scene can't do.
import assert from "node:assert/strict";
import { spawn, spawnSync } from "node:child_process";
import { once } from "node:events";
import { writeFileSync } from "node:fs";
import { resolve } from "node:path";
import { setTimeout as sleep } from "node:timers/promises";

const usual_names = ["chromium", "chromium-browser", "google-chrome", "chrome-headless-shell"];
const program = process.env.CHROME_PATH
  ?? process.env.CHROME
  ?? usual_names.find(name => !spawnSync(name, ["--version"]).error);

// Opens a tab that has this cookie for the site. The script is skipped if there's no Chromium.
export async function with_tab(site, cookie, scene) {
  if (!program) return writeFileSync(process.env.SKIP_FILE, "Chromium wasn't found.");
  const flags = [
    "--headless", "--remote-debugging-pipe", `--user-data-dir=${resolve("chromium")}`,
    "--disable-background-networking", "--no-sandbox",  // It opens nothing but our own page.
  ];

  const stdio = ["ignore", "ignore", "ignore", "pipe", "pipe"];
  const browser = spawn(program, flags, { stdio, timeout: 300_000 });
  const closed = once(browser, "close"), send = connect(browser);
  try {
    const { targetId } = await send("Target.createTarget", { url: "about:blank" });
    const { sessionId } = await send("Target.attachToTarget", { targetId, flatten: true });
    const tab = new Tab(site, (method, params) => send(method, params, sessionId));
    await tab.send("Performance.enable", { timeDomain: "threadTicks" });
    for (const [, name, value] of cookie.matchAll(/([^=; ]+)=([^;]*)/g)) {
      await tab.send("Network.setCookie", { url: site, name, value });
    }

    await scene(tab);
  } finally {
    browser.kill();
    await closed;
  }
}

// Returns a function that sends a command of the DevTools protocol, and gives its result.
function connect(browser) {
  const waiting = new Map();
  let last_id = 0, unread = "";
  browser.stdio[4].setEncoding("utf8").on("data", text => {
    const messages = (unread + text).split("\0");
    unread = messages.pop();
    for (const message of messages.map(it => JSON.parse(it))) waiting.get(message.id)?.(message);
  });

  browser.once("exit", () => waiting.forEach(answer => answer({ error: "Chromium has stopped" })));
  return async (method, params, sessionId) => {
    const id = ++last_id;
    browser.stdio[3].write(`${JSON.stringify({ id, method, params, sessionId })}\0`);
    const { result, error } = await new Promise(answer => waiting.set(id, answer));
    assert.ok(!error, `${method}: ${JSON.stringify(error)}`);
    return result;
  };
}

class Tab {
  constructor(site, send) { Object.assign(this, { site, send }); }

  async evaluate(expression) {
    const options = { expression, awaitPromise: true, returnByValue: true };
    const { result, exceptionDetails } = await this.send("Runtime.evaluate", options);
    assert.ok(!exceptionDetails, `${expression}: ${result.description}`);
    return result.value;
  }

  async wait_for(expression) {
    for (let tries = 0; !await this.evaluate(`!!(${expression})`); tries++) {
      assert.ok(tries < 600, `this never came true: ${expression}`);
      await sleep(50);
    }
  }

  // The server draws a screen first, and it's busy until the page's script has taken over.
  async visit(address) {
    await this.send("Page.navigate", { url: this.site + address });
    await this.wait_for("document.readyState === 'complete' && !document.body.ariaBusy");
  }

  // Presses one key, and waits until the page has been drawn again.
  async press(key) {
    await this.send("Input.dispatchKeyEvent", { type: "keyDown", key, text: key });
    await this.send("Input.dispatchKeyEvent", { type: "keyUp", key });
    await this.evaluate("new Promise(drawn => requestAnimationFrame(() => setTimeout(drawn)))");
  }

  // How long the page has been at work. Unlike the clock, this leaves out a busy machine's delays.
  async seconds_worked() {
    const { metrics } = await this.send("Performance.getMetrics");
    return metrics.find(it => it.name === "TaskDuration").value;
  }
}
