// Drives the built site in Chromium, for what a page test can't do: size a finger, force colors,
// hold back or refuse files, and kill the browser.
import { spawn } from "node:child_process";
import { once } from "node:events";
import { mkdtempSync, rmSync } from "node:fs";
import { readFile } from "node:fs/promises";
import { createServer } from "node:http";
import { tmpdir } from "node:os";
import { extname, join } from "node:path";
import { setTimeout as sleep } from "node:timers/promises";

const types = { ".html": "text/html", ".js": "text/javascript", ".svg": "image/svg+xml" };
const server = createServer(async (request, reply) => {
  const path = new URL(request.url, "http://site").pathname.replace(/\/$/, "/index.html");
  const body = await readFile(join(process.env.SITE, path)).catch(() => null);
  reply.writeHead(body ? 200 : 404, { "content-type": types[extname(path)] ?? "text/plain" });
  reply.end(body);
});
await once(server.listen(0, "127.0.0.1").unref(), "listening");

const running = new Set(), profiles = [];
process.on("exit", () => {
  for (const child of running) process.kill(-child.pid, "SIGKILL");
  for (const profile of profiles) rmSync(profile, { recursive: true, maxRetries: 10 });
});
for (const signal of ["SIGINT", "SIGTERM"]) process.on(signal, () => process.exit(1));
setTimeout(() => { throw new Error("the script took over five minutes") }, 300_000).unref();

export function newProfile() {
  profiles.push(mkdtempSync(join(tmpdir(), "hot-type-")));
  return profiles.at(-1);
}

export function launch(profile = newProfile()) {
  const child = spawn(
    process.env.CHROME_PATH ?? process.env.CHROME ?? "chromium",
    ["--headless", "--no-sandbox", "--remote-debugging-pipe", `--user-data-dir=${profile}`],
    { detached: true, stdio: ["ignore", "ignore", "ignore", "pipe", "pipe"] },
  );
  running.add(child);
  const waiting = new Map();
  let unread = "", lastId = 0;
  child.stdio[4].setEncoding("utf8").on("data", text => {
    const messages = (unread + text).split("\0");
    unread = messages.pop();
    for (const message of messages.map(each => JSON.parse(each))) waiting.get(message.id)?.(message);
  });

  const send = (method, params, sessionId) => new Promise((resolve, reject) => {
    waiting.set(++lastId, ({ result, error }) => error ? reject(new Error(error.message)) : resolve(result));
    child.stdio[3].write(JSON.stringify({ id: lastId, method, params, sessionId }) + "\0");
  });

  return {
    async openTab() {
      const { targetId } = await send("Target.createTarget", { url: "about:blank", newWindow: true });
      const { sessionId } = await send("Target.attachToTarget", { targetId, flatten: true });
      return new Tab((method, params) => send(method, params, sessionId));
    },

    // It gets no chance to write anything more.
    async kill() {
      running.delete(child);
      process.kill(-child.pid, "SIGKILL");
      await once(child, "exit");
    },
  };
}

class Tab {
  constructor(send) { this.send = send }

  // Calls a function in the page.
  async run(code, ...values) {
    const expression = `(${code})(...${JSON.stringify(values)})`;
    const { result, exceptionDetails } =
      await this.send("Runtime.evaluate", { expression, returnByValue: true, awaitPromise: true });
    if (exceptionDetails) throw new Error(exceptionDetails.exception.description);
    return result.value;
  }

  // Calls a function in each page that's opened from now on, before the page's own code.
  async runFirst(code) {
    await this.send("Page.enable");
    await this.send("Page.addScriptToEvaluateOnNewDocument", { source: `(${code})()` });
  }

  // The next page can't read its backups until `releaseFiles`.
  holdFiles() {
    return this.runFirst(() => {
      const released = new Promise(resolve => { window.release = resolve });
      for (const name of ["text", "arrayBuffer"]) {
        const read = Blob.prototype[name];
        Blob.prototype[name] = function () { return released.then(() => read.call(this)) };
      }
    });
  }

  releaseFiles() { return this.run(() => window.release()) }

  async visit(address) {
    await this.send("Page.navigate", { url: `http://127.0.0.1:${server.address().port}${address}` });
    while (!await this.run(() => document.querySelector("#chase") !== null)) await sleep(10);
  }

  // Takes keys by their names, or a text to type.
  async press(keys) {
    for (const key of keys) {
      for (const type of ["keyDown", "keyUp"]) await this.send("Input.dispatchKeyEvent", { type, key });
    }
  }

  // Presses a button as a screen reader would, with no pointer.
  activate(name) {
    return this.run(name => [...document.querySelectorAll("button")]
      .find(button => (button.ariaLabel ?? button.textContent) === name).click(), name);
  }

  labels(selector) {
    return this.run(selector => [...document.querySelectorAll(selector)].map(it => it.ariaLabel), selector);
  }

  boxes(selector) {
    return this.run(
      selector => [...document.querySelectorAll(selector)].map(it => it.getBoundingClientRect().toJSON()),
      selector,
    );
  }
}
