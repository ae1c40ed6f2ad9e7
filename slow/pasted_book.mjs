#!/usr/bin/env node
// Pastes a million characters into a request in Chromium, and times the message that it's too long.
// After `stet build`, run `PROGRAM=tmp/main PORT=8090 slow/pasted_book.mjs` on a quiet machine.
import assert from "node:assert/strict";
import { setTimeout as sleep } from "node:timers/promises";
import { withTab } from "../test/support/browser.mjs";
import { release, withServer } from "../test/support/server.mjs";

// Each of these is slow to lay out for a reason of its own.
const books = {
  "one paragraph": "Все люди рождаются свободными и равными. ",
  "short lines": "Все люди рождаются свободными и равными.\n",
  "one word": "ж",
  "Chinese": "人人生而自由，在尊严和权利上一律平等。",
  "Arabic": "يولد جميع الناس أحرارًا متساوين في الكرامة والحقوق. ",
};

await withServer(async (admin, joined) => {
  const font_id = await admin("fonts/add", { details: { name: "Tern", description: "" } });
  await release(admin, font_id, "1.0", "A-Z a-z");
  const ann = await joined("ann");
  const id = await ann("requests/ask", { font_id, details: { title: "Signs", text: "ŋa" } });

  for (const path of ["/requests/new", `/requests/${id}/edit`]) {
    for (const [name, words] of Object.entries(books)) {
      await withTab("ann", async ({ command, run, shows, visit }) => {
        const press = (key) => command("Input.dispatchKeyEvent", { type: "keyDown", commands: [key] });
        async function isQuick(step, take) {
          const started = Date.now();
          await take();
          await shows("This text is too long");
          const time = Date.now() - started;
          console.log(`${path}, ${name}, ${step}: ${time} ms`);
          assert.ok(time < 2000);
          assert.equal(await run(`document.querySelector("textarea").value.length`), 1_000_000);
        }

        await visit(path);
        await shows("5,000 characters");
        await sleep(1000);
        await run(`navigator.clipboard.writeText(${JSON.stringify(words)}.repeat(1e6).slice(0, 1e6))`);
        await run(`document.querySelector("textarea").select()`);
        await isQuick("paste", () => press("paste"));
        await sleep(1000);
        await isQuick("reload", async () => {
          await run(`document.querySelector(".preview").remove()`);
          await command("Page.reload");
        });
      });
    }
  }
});
