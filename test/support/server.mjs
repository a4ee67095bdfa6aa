// Runs the built server for a script, and calls it as the page would.
import assert from "node:assert/strict";
import { spawn } from "node:child_process";
import { randomUUID } from "node:crypto";
import { once } from "node:events";
import { mkdtempSync, rmSync } from "node:fs";
import { tmpdir } from "node:os";
import { join } from "node:path";
import { setTimeout as sleep } from "node:timers/promises";

const base = `http://127.0.0.1:${process.env.PORT}`;
const password = randomUUID();

export const thisYear = new Date().getUTCFullYear();

class Client {
  cookie = "";

  async call(name, args = {}) {
    const reply = await fetch(`${base}/_calls/${name}`, {
      method: "POST",
      headers: { "content-type": "application/json", "idempotency-key": randomUUID(), origin: base, cookie: this.cookie },
      body: JSON.stringify(args),
    });
    const text = await reply.text();
    assert.ok(reply.ok, `${name} got ${reply.status}: ${text}`);
    this.cookie ||= reply.headers.getSetCookie().map((line) => line.split(";")[0]).join("; ");
    return text ? JSON.parse(text) : null;
  }

  async timed(name, args) {
    const start = performance.now();
    const result = await this.call(name, args);
    console.log(`${name}: ${Math.round(performance.now() - start)} ms`);
    return result;
  }
}

async function waitFor(what, find) {
  for (let tries = 0; tries < 300; tries++) {
    const found = await find();
    if (found) return found;
    await sleep(100);
  }
  assert.fail(`${what} didn't come`);
}

async function signedIn(email) {
  const client = new Client();
  await client.call("account/sign_in", { email, password });
  return client;
}

// Gives `scene` a new server's admin, and a holder with their account's id.
export async function withServer(scene, { minutes = 5 } = {}) {
  const folder = mkdtempSync(join(tmpdir(), "register-"));
  const settings = { DATA: join(folder, "data"), SMTP: "log", ADMIN_EMAIL: "admin@example.com", ADMIN_PASSWORD: password };
  const server = spawn(process.env.PROGRAM, { env: { ...process.env, ...settings }, timeout: minutes * 60_000 });
  const stopped = once(server, "exit");
  let code;
  for (const output of [server.stdout, server.stderr]) {
    output.on("data", (text) => { code ??= `${text}`.match(/reset#([\w.-]+)/)?.[1]; });
  }

  try {
    await waitFor("the server", async () => (await fetch(`${base}/healthz`).catch(() => null))?.ok);
    const admin = await signedIn(settings.ADMIN_EMAIL);
    await admin.call("people/invite", { name: "Ann", email: "ann@example.com", role: "holder" });
    await new Client().call("reset/set_password", { code: await waitFor("the invitation", () => code), password });
    const holderId = (await admin.call("people/list")).find((person) => person.name === "Ann").id;
    await scene({ admin, holder: await signedIn("ann@example.com"), holderId });
  } finally {
    server.kill();
    await stopped;
    rmSync(folder, { recursive: true });
  }
}
