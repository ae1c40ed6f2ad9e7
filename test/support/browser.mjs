// Opens the built server's page in Chromium, for what takes real time. A scene's clock is simulated.
import assert from "node:assert/strict";
import { spawn } from "node:child_process";
import { once } from "node:events";
import { mkdtempSync, rmSync } from "node:fs";
import { tmpdir } from "node:os";
import { join } from "node:path";
import { password, site, waitFor } from "./server.mjs";

// Returns a function that sends Chromium a command, and gives its result.
function commands([, , , toBrowser, fromBrowser]) {
  const waiting = [];
  let unread = "";
  fromBrowser.setEncoding("utf8").on("data", (chunk) => {
    const messages = (unread + chunk).split("\0");
    unread = messages.pop();
    for (const message of messages.map((text) => JSON.parse(text))) waiting[message.id]?.(message);
  });
  return async (method, params, sessionId) => {
    const { result, error } = await new Promise((resolve) => {
      toBrowser.write(`${JSON.stringify({ id: waiting.push(resolve) - 1, method, params, sessionId })}\0`);
    });
    assert.ifError(error);
    return result;
  };
}

// Gives `scene` a tab that's signed in as `name`.
export async function withTab(name, scene) {
  const folder = mkdtempSync(join(tmpdir(), "letters-browser-"));
  const flags = ["--headless", "--no-sandbox", "--remote-debugging-pipe", "--window-size=1280,800", `--user-data-dir=${folder}`];
  const browser = spawn(process.env.CHROME_PATH ?? "chromium", flags, { stdio: ["ignore", "ignore", "ignore", "pipe", "pipe"] });
  const [exited, send] = [once(browser, "exit"), commands(browser.stdio)];
  try {
    await send("Browser.grantPermissions", { origin: site, permissions: ["clipboardReadWrite", "clipboardSanitizedWrite"] });
    const { targetId } = await send("Target.createTarget", { url: "about:blank" });
    const { sessionId } = await send("Target.attachToTarget", { targetId, flatten: true });
    const command = (method, params) => send(method, params, sessionId);
    async function run(expression) {
      const { result, exceptionDetails } = await command("Runtime.evaluate", { expression, awaitPromise: true, returnByValue: true, userGesture: true });
      assert.ifError(exceptionDetails);
      return result.value;
    }

    // This waits until the text has been painted too.
    async function shows(text) {
      await waitFor(text, () => run(`document.body?.innerText.includes(${JSON.stringify(text)})`).catch(() => false));
      await run("new Promise((done) => requestAnimationFrame(() => setTimeout(done)))");
    }

    const visit = (path) => command("Page.navigate", { url: site + path });
    await visit("/");
    await shows("Sign in");
    const body = JSON.stringify({ email: `${name}@example.com`, password });
    await run(`fetch("/_calls/account/sign_in", ${JSON.stringify({ method: "POST", headers: { "content-type": "application/json" }, body })})`);
    await scene({ command, run, shows, visit });
  } finally {
    await send("Browser.close");
    await exited;
    rmSync(folder, { recursive: true, maxRetries: 5 });
  }
}
