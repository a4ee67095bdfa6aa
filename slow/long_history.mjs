#!/usr/bin/env node
// A holder changes their reports over and over. An officer can still open the permit and close it.
import { thisYear, withServer } from "../test/support/server.mjs";

const [yearCount, changesPerYear] = [40, 2000];
const longestNote = "\u{1F4A7}".repeat(500);

async function keepChanging(holder, permit_id, year) {
  let was = null;
  for (let done = 0; done < changesPerYear; done++) {
    const now = { used: done % 2, note: longestNote };
    await holder.call("reports/save", { permit_id, year, change: { was, now } });
    was = now;
  }
}

await withServer(async ({ admin, holder, holderId }) => {
  const terms = { number: "P-1", holder_id: holderId, place: "Farm", source: "Elk Creek", volume: 100, first_year: 1900 };
  const id = await admin.call("register/add", { terms });
  await Promise.all(Array.from({ length: yearCount }, (_, i) => keepChanging(holder, id, thisYear - i)));

  // The permit's screen waits for both of these.
  const { version } = await admin.timed("permits/one", { id });
  await admin.timed("history/of_permit", { permit_id: id });
  await admin.timed("closing/close", { seen: version, note: "Reclaimed" });
});
