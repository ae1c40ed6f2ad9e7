#!/usr/bin/env node
// Asks the built server for the largest plan, from ordinary requests and from the costliest.
import assert from "node:assert/strict";
import { release, run, withServer } from "./support/server.mjs";

const budget = 500;

let seed = 1;
const below = (count) => (seed = (seed * 48271) % 0x7fffffff) % count;

// Each account asks for 100 of the texts. They're numbered, so that none is a repeat.
async function fontWith(admin, joined, name, texts) {
  const font_id = await admin("fonts/add", { details: { name, description: "" } });
  await release(admin, font_id, "1.0", "A-Z a-z 0-9");
  const customers = [];
  for (let i = 0; i < texts.length; i += 100) customers.push(await joined(`${name}-${i}`));
  await Promise.all(customers.map(async (customer, account) => {
    for (const [i, text] of texts.slice(account * 100, account * 100 + 100).entries()) {
      await customer("requests/ask", { font_id, details: { title: "Signs", text: `${i} ${text}` } });
    }
  }));
  return font_id;
}

// 2,000 requests each lack 1 to 20 of the same 600 letters, most of which have partners.
function ordinaryTexts() {
  const letters = Array.from({ length: 0x500 }, (_, i) => String.fromCodePoint(0xc0 + i))
    .filter((letter) => /\p{Lu}|\p{Ll}/u.test(letter)).slice(0, 600);
  assert.equal(letters.length, 600);
  return Array.from({ length: 2000 }, () => Array.from({ length: 1 + below(20) }, () => letters[below(600)]).join(" "));
}

// Each step takes one character, and leaves 2,000 long sets that still fit and are nearly the same.
function costliestTexts() {
  const shared = [...run(0, budget - 1)];
  return [...shared, ...Array.from({ length: 2000 }, (_, i) => shared.join("") + run(1000 + i, 1))];
}

await withServer(async (admin, joined) => {
  const ordinary = await fontWith(admin, joined, "ordinary", ordinaryTexts());
  for (const both_cases of [false, true]) {
    const started = Date.now();
    const plan = await admin("plans/for_font", { font_id: ordinary, budget, both_cases });
    assert.ok(Date.now() - started < 2000, "the plan took over two seconds");
    assert.equal(plan.considered, 2000);
    assert.ok(plan.steps.length > 100 && plan.unused < 20);
  }

  const font_id = await fontWith(admin, joined, "costliest", costliestTexts());
  const plan = await admin("plans/for_font", { font_id, budget, both_cases: true });
  // With 199 single characters left, a long set is tried. It ties with them, and completes more.
  assert.deepEqual(plan.steps.map((step) => step.completes), [...Array(300).fill(1), 200]);
  await admin("plans/gather", { font_id, budget, both_cases: true, seen: plan.steps });
  assert.equal((await admin("releases/next", { font_id })).characters.length, budget);
  assert.equal((await admin("desk/totals", { font_id })).completed_by_next_release, 500);
});
