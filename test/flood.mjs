#!/usr/bin/env node
// Anyone can join, so a few strangers mustn't be able to take the desk away from designers.
import { declineMost, flood, fontInUse, workAtDesk } from "./support/flood.mjs";
import { withServer } from "./support/server.mjs";

const accounts = 25;

await withServer(async (admin, joined, mailed) => {
  const font_id = await fontInUse(admin);
  await flood(joined, font_id, accounts);
  await workAtDesk(admin, font_id, accounts * 100 + 1);
  await declineMost(admin, font_id, mailed, accounts);
});
