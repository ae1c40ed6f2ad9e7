#!/usr/bin/env node
// Runs the built server at its limits: a font with 65,535 characters, and a customer with a hundred
// of the longest requests, which lack half a million different characters between them.
import assert from "node:assert/strict";
import { release, run, withServer } from "./support/server.mjs";

await withServer(async (call, _joined, mailed) => {
  const font_id = await call("fonts/add", { details: { name: "Everything", description: "" } });
  await release(call, font_id, "1.0", run(0, 1));
  for (let i = 0; i < 100; i++) {
    await call("requests/ask", { font_id, details: { title: `Part ${i}`, text: run(i * 5000, 5000) } });
  }
  assert.equal((await call("desk/wanted", { font_id, looks_ahead: false })).total, 499_999);
  const plan = await call("plans/for_font", { font_id, budget: 500, both_cases: true });
  assert.deepEqual([plan.steps, plan.considered], [[], 100]);

  await release(call, font_id, "2.0", run(0, 65_535));
  assert.equal((await call("catalog/list"))[0].character_count, 65_535);
  assert.equal((await call("desk/totals", { font_id })).fulfilled, 13);
  assert.equal((await call("desk/fonts"))[0].waiting, 87);
  assert.equal((await call("requests/mine")).length, 100);

  await call("declines/add", { font_id, list: run(65_535, 65_535), reason: run(0, 500) });
  assert.deepEqual(await mailed(/ more$|^This holds back/, 2), ["and 65,515 more", "This holds back 14 of your requests."]);

  // No copied list is longer than this one, in which every character goes by a six-digit code.
  const other_id = await call("fonts/add", { details: { name: "Private", description: "" } });
  const list = Array.from({ length: 65_535 }, (_, i) => `U+${(0x100000 + i).toString(16)}`).join(" ");
  await call("releases/add", { font_id: other_id, list });
  assert.equal((await call("releases/next", { font_id: other_id })).characters.length, 65_535);
});
