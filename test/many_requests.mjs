#!/usr/bin/env node
// A holder asks for every year of three old permits to be excused, and each that has ended gets a
// finding. The officers' list and the permits still open.
import assert from "node:assert/strict";
import { thisYear, withServer } from "./support/server.mjs";

const numbers = ["P-1", "P-2", "P-3"];
const firstYear = 1900;
const note = "\u{1F4A7}".repeat(500);

await withServer(async ({ admin, holder, holderId }) => {
  const terms = { holder_id: holderId, place: "Farm", source: "Elk Creek", volume: 100, first_year: firstYear };
  for (const number of numbers) {
    const permit_id = await admin.call("register/add", { terms: { ...terms, number } });
    for (let year = firstYear; year <= thisYear; year++) {
      await holder.call("reports/save", { permit_id, year, change: { was: null, now: { used: 1, note } } });
      await holder.call("requests/ask", { permit_id, year, excuse: { reason: "drought", note } });
    }

    const { version } = await admin.call("permits/one", { id: permit_id });
    for (let year = firstYear; year < thisYear; year++) {
      await admin.call("findings/save", { seen: version, year, finding: { used: 60, note } });
      version.event_count++;
    }

    assert.equal(Number((await holder.timed("permits/one", { id: permit_id })).summary.standing.lapsing), 40);
    await admin.timed("findings/withdraw", { seen: version, year: firstYear, note });
  }

  assert.equal((await admin.timed("inbox/list")).length, numbers.length * (thisYear - firstYear + 1));
});
