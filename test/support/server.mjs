// Starts the built server, and calls it as the page would.
import assert from "node:assert/strict";
import { spawn } from "node:child_process";
import { randomUUID } from "node:crypto";
import { once } from "node:events";
import { mkdtempSync, rmSync } from "node:fs";
import { tmpdir } from "node:os";
import { join } from "node:path";
import { createInterface } from "node:readline";
import { setTimeout as sleep } from "node:timers/promises";

const { PROGRAM, PORT } = process.env;
export const [site, password] = [`http://127.0.0.1:${PORT}`, randomUUID()];

export async function waitFor(what, isDone) {
  for (let tries = 0; tries < 1500; tries++) {
    if (await isDone()) return;
    await sleep(20);
  }
  assert.fail(`gave up waiting for ${what}`);
}

// Returns a function that makes calls with a cookie of its own.
function client({ printsTimes }) {
  let cookie = "";
  return async (name, args = {}) => {
    const started = Date.now();
    const reply = await fetch(`${site}/_calls/${name}`, {
      method: "POST",
      headers: { "content-type": "application/json", "idempotency-key": randomUUID(), origin: site, cookie },
      body: JSON.stringify(args),
    });
    const body = await reply.text();
    assert.ok(reply.ok, `${name} got ${reply.status}: ${body}`);
    cookie = reply.headers.getSetCookie().map((line) => line.split(";")[0]).join("; ") || cookie;
    if (printsTimes && name !== "requests/ask") console.log(`${name}: ${Date.now() - started} ms, ${body.length} long`);
    return body && JSON.parse(body);
  };
}

// Gives `scene` the admin's client, a function that joins a customer and returns theirs, and one that
// waits until `count` lines of mail match a pattern and returns those.
export async function withServer(scene) {
  const folder = mkdtempSync(join(tmpdir(), "letters-"));
  const settings = { DATA: join(folder, "data"), SMTP: "log", ADMIN_EMAIL: "admin@example.com", ADMIN_PASSWORD: password };
  const server = spawn(PROGRAM, [], { env: { ...process.env, ...settings }, stdio: ["ignore", "ignore", "pipe"] });
  const exited = once(server, "exit");
  const [codes, mailLines] = [[], []];
  createInterface(server.stderr).on("line", (line) => {
    const code = line.match(/^mail: +(\w{4}-\w{4}-\w{4})$/)?.[1];
    if (code) codes.push(code);
    else if (line.startsWith("mail:")) mailLines.push(line.replace(/^mail: *"?|"$/g, ""));
    else if (!line.startsWith("audit:")) console.error(line);
  });

  async function mailed(pattern, count) {
    const matches = () => mailLines.filter((line) => pattern.test(line));
    await waitFor(`mail with ${pattern}`, () => matches().length >= count);
    return matches();
  }

  async function joined(name) {
    const [call, account] = [client({ printsTimes: false }), { name, email: `${name}@example.com`, password }];
    await call("account/join", { ...account, code: null });
    await waitFor("a code", () => codes.length > 0);
    await call("account/join", { ...account, code: codes.pop() });
    return call;
  }

  try {
    await waitFor("the server", () => fetch(`${site}/healthz`).then((reply) => reply.ok, () => false));
    const admin = client({ printsTimes: true });
    await admin("account/sign_in", { email: settings.ADMIN_EMAIL, password });
    await scene(admin, joined, mailed);
  } finally {
    server.kill();
    await exited;
    rmSync(folder, { recursive: true });
  }
}

export async function release(designer, font_id, version, list) {
  await designer("releases/add", { font_id, list });
  const seen = (await designer("releases/next", { font_id })).characters;
  await designer("releases/publish", { font_id, seen, version, notes: "" });
}

// Returns `count` consecutive characters. Composing changes none from U+30000 on.
export function run(first, count) {
  return Array.from({ length: count }, (_, i) => String.fromCodePoint(0x30000 + first + i)).join("");
}
