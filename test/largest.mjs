#!/usr/bin/env node
// Runs the built server at its limits: a font with 65,535 characters, and a customer with a hundred
// of the longest requests, which lack half a million different characters between them.
import assert from "node:assert/strict";
import { spawn } from "node:child_process";
import { randomUUID } from "node:crypto";
import { once } from "node:events";
import { mkdtempSync, rmSync } from "node:fs";
import { tmpdir } from "node:os";
import { join } from "node:path";
import { setTimeout as sleep } from "node:timers/promises";

const { PROGRAM, URL: site } = process.env;
const [email, password] = ["admin@example.com", randomUUID()];
const folder = mkdtempSync(join(tmpdir(), "largest-"));
const server = spawn(PROGRAM, [], {
  env: { ...process.env, DATA: join(folder, "data"), ADMIN_EMAIL: email, ADMIN_PASSWORD: password },
  stdio: ["ignore", "ignore", "inherit"],
});
const exited = once(server, "exit");
let cookie = "";

async function waitForServer() {
  for (let tries = 0; tries < 300; tries++) {
    if (await fetch(`${site}/healthz`).then((reply) => reply.ok, () => false)) return;
    await sleep(100);
  }
  assert.fail("the server didn't start");
}

async function call(name, args = {}) {
  const started = Date.now();
  const reply = await fetch(`${site}/_calls/${name}`, {
    method: "POST",
    headers: { "content-type": "application/json", "idempotency-key": randomUUID(), origin: site, cookie },
    body: JSON.stringify(args),
  });
  const body = await reply.text();
  assert.ok(reply.ok, `${name} got ${reply.status}: ${body}`);
  cookie = reply.headers.getSetCookie().map((line) => line.split(";")[0]).join("; ") || cookie;
  if (name !== "requests/ask") console.log(`${name}: ${Date.now() - started} ms, ${body.length} long`);
  return body && JSON.parse(body);
}

// Returns `count` consecutive characters. Composing changes none from U+30000 on.
function run(first, count) {
  return Array.from({ length: count }, (_, i) => String.fromCodePoint(0x30000 + first + i)).join("");
}

try {
  await waitForServer();
  await call("account/sign_in", { email, password });
  const font_id = await call("fonts/add", { details: { name: "Everything", description: "" } });

  async function release(version, list) {
    await call("releases/add", { font_id, list });
    const seen = (await call("releases/next", { font_id })).characters;
    await call("releases/publish", { font_id, seen, version, notes: "" });
  }

  await release("1.0", run(0, 1));
  for (let i = 0; i < 100; i++) {
    await call("requests/ask", { font_id, details: { title: `Part ${i}`, text: run(i * 5000, 5000) } });
  }
  assert.equal((await call("desk/wanted", { font_id, looks_ahead: false })).total, 499_999);

  await release("2.0", run(0, 65_535));
  assert.equal((await call("catalog/list"))[0].character_count, 65_535);
  assert.equal((await call("desk/totals", { font_id })).fulfilled, 13);
  assert.equal((await call("desk/fonts"))[0].waiting, 87);
  assert.equal((await call("requests/mine")).length, 100);
} finally {
  server.kill();
  await exited;
  rmSync(folder, { recursive: true });
}
