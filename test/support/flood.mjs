// The costliest requests that customers can make, and all that designers have to be able to do then.
import assert from "node:assert/strict";
import { release, run } from "./server.mjs";

// This many runs of 5,000 fit between U+30000 and the end of Unicode.
const runs = 183;

// Each account makes 100 of the longest requests. Two of them use every run between them.
export async function flood(joined, font_id, accounts) {
  const strangers = [];
  for (let account = 0; account < accounts; account++) strangers.push(await joined(`stranger-${account}`));
  await Promise.all(strangers.map(async (stranger, account) => {
    for (let i = 0; i < 100; i++) {
      const text = run(((account * 100 + i) % runs) * 5000, 5000);
      await stranger("requests/ask", { font_id, details: { title: "Flood", text } });
    }
  }));
}

// Makes each call that reads a font's requests. `waiting` of them count, and one lacks just ŋ.
export async function workAtDesk(designer, font_id, waiting) {
  const choices = { font_id, budget: 500, both_cases: false };
  const plan = await designer("plans/for_font", choices);
  assert.deepEqual([plan.steps.map((step) => step.characters), plan.considered], [[["ŋ"]], waiting]);
  await designer("plans/gather", { ...choices, seen: plan.steps });
  await designer("declines/add", { font_id, list: "é", reason: "No room." });
  assert.equal((await designer("desk/fonts"))[0].waiting, waiting);
  assert.deepEqual(await designer("desk/totals", { font_id }), { waiting, fulfilled: 0, completed_by_next_release: 1 });
  const flooded = waiting > 1 ? runs * 5000 : 0;
  assert.equal((await designer("desk/wanted", { font_id, looks_ahead: false })).total, flooded + 1);
  assert.equal((await designer("desk/wanted", { font_id, looks_ahead: true })).total, flooded);
  assert.equal((await designer("declines/list", { font_id }))[0].requests, 0);
  assert.equal((await designer("inbox/list", { font_id, query: {} })).total, waiting);
  await release(designer, font_id, "2.0", "ŋ");
  assert.equal((await designer("desk/totals", { font_id })).fulfilled, 1);
}

// Declines as much as a list can hold, with the longest reason. Each of the flood's accounts needs
// some of it.
export async function declineMost(designer, font_id, mailed, accounts) {
  const list = Array.from({ length: 65_535 }, (_, i) => run(i * 13, 1)).join("");
  await designer("declines/add", { font_id, list, reason: run(0, 500) });
  assert.equal((await mailed(/^This holds back \d+ of your requests/, accounts)).length, accounts);
}

// Returns the id of a font that has a to z, and one ordinary request.
export async function fontInUse(admin) {
  const font_id = await admin("fonts/add", { details: { name: "Tern", description: "" } });
  await release(admin, font_id, "1.0", "a-z");
  await admin("requests/ask", { font_id, details: { title: "Signs", text: "ŋa" } });
  return font_id;
}
