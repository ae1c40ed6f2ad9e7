#!/usr/bin/env node
// People has to show who made a flood of any size, and disabling them has to clear it. So this one is
// more than a call can hold.
// After `stet build`, run `PROGRAM=tmp/main PORT=8090 slow/disabled_flood.mjs`.
import assert from "node:assert/strict";
import { declineMost, flood, fontInUse, workAtDesk } from "../test/support/flood.mjs";
import { withServer } from "../test/support/server.mjs";

await withServer(async (admin, joined, mailed) => {
  const font_id = await fontInUse(admin);
  const ann = await joined("ann");
  const details = { title: "Menu", text: "é" };
  const id = await ann("requests/ask", { font_id, details });
  await flood(joined, font_id, 150);
  await assert.rejects(admin("desk/fonts"), /got 507/);

  // A request's own screen still opens, and has a button for declining.
  await declineMost(admin, font_id, mailed, 150);

  const people = await admin("people/list");
  const counts = (start) => people.filter(({ name }) => name.startsWith(start)).map(({ requests }) => requests);
  assert.deepEqual(counts("stranger"), Array(150).fill(100));
  assert.deepEqual(counts("ann"), [1]);

  for (const { id, requests } of people) {
    if (requests === 100) await admin("people/set_disabled", { id, is_disabled: true });
  }
  await ann("requests/withdraw", { id, seen: details });
  await workAtDesk(admin, font_id, 1);
});
