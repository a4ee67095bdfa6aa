#!/usr/bin/env node
// A permit's history grows very long. An officer can still open the permit and close it.
import assert from "node:assert/strict";
import { thisYear as year, withServer } from "../test/support/server.mjs";

const entryCount = 80_000;
const note = "\u{1F4A7}".repeat(500);

// A holder would take most of a year to add so many, but an officer has no daily limit.
async function keepDeciding(officer, permit_id) {
  for (let event_count = 1; event_count < entryCount; event_count++) {
    const seen = { permit_id, event_count, year };
    if (event_count % 2 === 1) await officer.call("excuses/grant", { seen, year, excuse: { reason: "drought", note } });
    else await officer.call("excuses/revoke", { seen, year, note });
  }
}

await withServer(async ({ admin, holderId }) => {
  const terms = { number: "P-1", holder_id: holderId, place: "Farm", source: "Elk Creek", volume: 100, first_year: 1900 };
  const id = await admin.call("register/add", { terms });
  await keepDeciding(admin, id);

  // The permit's screen waits for both of these.
  const { version } = await admin.timed("permits/one", { id });
  assert.equal(version.event_count, entryCount);
  assert.equal((await admin.timed("history/of_permit", { permit_id: id })).events.length, 100);
  await admin.timed("closing/close", { seen: version, note: "Reclaimed" });
}, { minutes: 20 });
