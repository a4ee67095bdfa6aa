#!/usr/bin/env node
// Every permit of a large register gets a notice and an answer, and one has many past notices. The
// lists and that permit still open, and every permit is then sold with its notice. A drought then
// bars them all. A reclaim would take 60 days, so only the scenes make one.
import assert from "node:assert/strict";
import { withServer } from "./support/server.mjs";

const permitCount = 3000;
const pastCount = 1000;
const note = "\u{1F4A7}".repeat(500);
const last_day = new Date(Date.now() + 100 * 86_400_000).toISOString().slice(0, 10);

async function serve(officer, id) {
  const { version } = await officer.call("permits/one", { id });
  await officer.call("notices/serve", { seen: version, amount: 40, last_day, note });
}

async function addWithNotice(admin, holder, terms) {
  const id = await admin.call("register/add", { terms });
  await serve(admin, id);
  const { notice } = await holder.call("permits/one", { id });
  await holder.call("answers/save", { permit_id: id, notice_id: notice.served.id, change: { was: null, now: note } });
}

async function sell(admin, id, holder_id, send = "call") {
  const { version: seen, terms } = await admin.call("permits/one", { id });
  await admin[send]("register/amend", { id, seen, change: { was: terms, now: { ...terms, holder_id } }, note: null });
}

await withServer(async ({ admin, holder, holderId }) => {
  const terms = { holder_id: holderId, place: "Farm", source: "Elk Creek", volume: 100, first_year: 1900 };
  for (let done = 0; done < permitCount; done += 10) {
    const numbers = Array.from({ length: 10 }, (_, i) => `P-${done + i}`);
    await Promise.all(numbers.map((number) => addWithNotice(admin, holder, { ...terms, number })));
  }

  const open = await admin.timed("open_notices/list");
  assert.equal(open.filter((row) => row.is_answered && Number(row.would_take) === 40).length, permitCount);
  assert.equal((await holder.timed("permits/list")).filter((permit) => permit.notice).length, permitCount);

  const id = open[0].permit_id;
  const { version: seen } = await admin.call("permits/one", { id });
  for (let done = 0; done < pastCount; done++) {
    await admin.call("notices/withdraw", { seen, note });
    seen.event_count++;
    await admin.call("notices/serve", { seen, amount: 40, last_day, note });
    seen.event_count++;
  }

  assert.equal((await holder.timed("permits/one", { id })).past_notices.length, pastCount);

  await admin.call("people/invite", { name: "Bo", email: "bo@example.com", role: "holder" });
  const buyerId = (await admin.call("people/list")).find((person) => person.name === "Bo").id;
  await sell(admin, id, buyerId, "timed");
  seen.event_count++;
  for (let done = 1; done < permitCount; done += 10) {
    await Promise.all(open.slice(done, done + 10).map((row) => sell(admin, row.permit_id, buyerId)));
  }

  const sold = await admin.timed("open_notices/list");
  assert.equal(sold.filter((row) => row.holder === "Bo" && !row.is_answered && Number(row.amount) === 40).length, permitCount);

  const year = new Date().getUTCFullYear();
  const { permits } = await admin.call("drought/candidates", { year });
  await admin.timed("drought/declare", { seen: permits.map((permit) => permit.version), year, note: "" });
  seen.event_count++;
  assert.equal((await admin.timed("open_notices/list")).filter((row) => Number(row.would_take) === 0).length, permitCount);
  assert.equal((await admin.timed("permits/list")).filter((permit) => permit.notice.barred_by).length, permitCount);
  await admin.timed("closing/close", { seen, note });
});
