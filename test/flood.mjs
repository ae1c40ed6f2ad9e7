#!/usr/bin/env node
// Anyone can join, so a few strangers mustn't be able to take the desk away from designers.
import assert from "node:assert/strict";
import { release, run, withServer } from "./support/server.mjs";

await withServer(async (admin, joined) => {
  const font_id = await admin("fonts/add", { details: { name: "Tern", description: "" } });
  await release(admin, font_id, "1.0", "a-z");
  for (let account = 0; account < 8; account++) {
    const stranger = await joined(`stranger-${account}`);
    for (let i = 0; i < 100; i++) {
      await stranger("requests/ask", { font_id, details: { title: "Flood", text: run(i * 5000, 5000) } });
    }
  }
  assert.equal((await admin("desk/fonts"))[0].waiting, 800);
});
