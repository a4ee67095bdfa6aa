#!/usr/bin/env node
// Fills the built server with a large register, and excuses a drought for all of it in one call.
import assert from "node:assert/strict";
import { spawn } from "node:child_process";
import { randomUUID } from "node:crypto";
import { once } from "node:events";
import { mkdtempSync, rmSync } from "node:fs";
import { tmpdir } from "node:os";
import { join } from "node:path";
import { setTimeout as sleep } from "node:timers/promises";

const permitCount = 3000;
const year = new Date().getUTCFullYear();
const base = `http://127.0.0.1:${process.env.PORT}`;
const admin = { email: "admin@example.com", password: randomUUID() };
const folder = mkdtempSync(join(tmpdir(), "register-"));
let cookie = "";

async function call(name, args = {}) {
  const reply = await fetch(`${base}/_calls/${name}`, {
    method: "POST",
    headers: { "content-type": "application/json", "idempotency-key": randomUUID(), origin: base, cookie },
    body: JSON.stringify(args),
  });
  const text = await reply.text();
  assert.ok(reply.ok, `${name} got ${reply.status}: ${text}`);
  cookie ||= reply.headers.getSetCookie().map((line) => line.split(";")[0]).join("; ");
  return text ? JSON.parse(text) : null;
}

async function timed(name, args) {
  const start = performance.now();
  const result = await call(name, args);
  console.log(`${name}: ${Math.round(performance.now() - start)} ms`);
  return result;
}

async function waitForServer() {
  for (let tries = 0; tries < 300; tries++) {
    if ((await fetch(`${base}/healthz`).catch(() => null))?.ok) return;
    await sleep(100);
  }
  assert.fail("the server didn't start");
}

// Each has 40 years on record and no reports, so all of it is lapsing.
async function addPermits(holder_id) {
  const terms = { holder_id, place: "Farm", source: "Elk Creek", volume: 100, first_year: year - 40 };
  for (let done = 0; done < permitCount; done += 10) {
    const numbers = Array.from({ length: 10 }, (_, i) => `P-${done + i}`);
    await Promise.all(numbers.map((number) => call("register/add", { terms: { ...terms, number } })));
  }
}

const settings = { DATA: join(folder, "data"), SMTP: "log", ADMIN_EMAIL: admin.email, ADMIN_PASSWORD: admin.password };
const server = spawn(process.env.PROGRAM, { env: { ...process.env, ...settings }, stdio: "ignore", timeout: 300_000 });
const stopped = once(server, "exit");
try {
  await waitForServer();
  await call("account/sign_in", admin);
  await call("people/invite", { name: "Ann", email: "ann@example.com", role: "holder" });
  await addPermits((await call("people/list")).find((person) => person.name === "Ann").id);

  const register = await timed("permits/list");
  assert.equal(register.filter((permit) => Number(permit.standing.lapsing) === 100).length, permitCount);
  await timed("inbox/count");

  const { permits } = await timed("drought/candidates", { year });
  assert.equal(permits.length, permitCount);
  await timed("drought/declare", { seen: permits.map((permit) => permit.version), year, note: "" });
  assert.equal((await call("drought/candidates", { year })).permits.length, 0);
} finally {
  server.kill();
  await stopped;
  rmSync(folder, { recursive: true });
}
