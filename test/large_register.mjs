#!/usr/bin/env node
// Fills the built server with a large register, and excuses a drought for all of it in one call.
import assert from "node:assert/strict";
import { thisYear as year, withServer } from "./support/server.mjs";

const permitCount = 3000;

// Each has 40 years on record and no reports, so all of it is lapsing.
async function addPermits(admin, holder_id) {
  const terms = { holder_id, place: "Farm", source: "Elk Creek", volume: 100, first_year: year - 40 };
  for (let done = 0; done < permitCount; done += 10) {
    const numbers = Array.from({ length: 10 }, (_, i) => `P-${done + i}`);
    await Promise.all(numbers.map((number) => admin.call("register/add", { terms: { ...terms, number } })));
  }
}

await withServer(async ({ admin, holderId }) => {
  await addPermits(admin, holderId);

  const register = await admin.timed("permits/list");
  assert.equal(register.filter((permit) => Number(permit.summary.standing.lapsing) === 100).length, permitCount);
  await admin.timed("inbox/count");

  const { permits } = await admin.timed("drought/candidates", { year });
  assert.equal(permits.length, permitCount);
  await admin.timed("drought/declare", { seen: permits.map((permit) => permit.version), year, note: "" });
  assert.equal((await admin.call("drought/candidates", { year })).permits.length, 0);
});
