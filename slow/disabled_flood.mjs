#!/usr/bin/env node
// Disabling the accounts has to clear a flood of any size, so this one is more than a call can hold.
// After `stet build`, run `PROGRAM=tmp/main PORT=8090 slow/disabled_flood.mjs`.
import { flood, fontInUse, workAtDesk } from "../test/support/flood.mjs";
import { withServer } from "../test/support/server.mjs";

await withServer(async (admin, joined) => {
  const font_id = await fontInUse(admin);
  await flood(joined, font_id, 150);
  for (const { id, role } of await admin("people/list")) {
    if (role === "customer") await admin("people/set_disabled", { id, is_disabled: true });
  }
  await workAtDesk(admin, font_id, 1);
});
