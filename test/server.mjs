// The built server, for the scripts beside this file. Its manager makes every call.
import assert from "node:assert/strict";
import { spawn } from "node:child_process";
import { once } from "node:events";
import { mkdtempSync, rmSync } from "node:fs";
import { tmpdir } from "node:os";
import { join } from "node:path";

const data = mkdtempSync(join(tmpdir(), "curb-"));
const manager = { email: "manager@example.com", password: "a-long-password" };
let server;
export let origin, cookie = "";

export async function start() {
  const env = { PORT: "0", DATA: data, ADMIN_EMAIL: manager.email, ADMIN_PASSWORD: manager.password };
  server = spawn(process.argv[2], { env, stdio: ["ignore", "pipe", "ignore"], timeout: 300_000 });
  origin = `http://127.0.0.1:${String((await once(server.stdout, "data"))[0]).match(/ready (\d+)/)[1]}`;
}

export async function kill() {
  server.kill("SIGKILL");
  await once(server, "exit");
}

// Runs `work` against a new server that has the permit R1, and then removes it.
export async function withServer(work) {
  try {
    await start();
    await call("account/sign_in", manager);
    await call("permits/add", { code: "R1", name: "Resident" });
    await work();
  } finally {
    if (server.exitCode === null && server.signalCode === null) await kill();
    rmSync(data, { recursive: true });
  }
}

export async function call(name, args, status = 200) {
  const reply = await fetch(`${origin}/_calls/${name}`, {
    method: "POST",
    headers: { "content-type": "application/json", cookie },
    body: JSON.stringify(args),
  });
  const text = await reply.text();
  assert.equal(reply.status, status, `${name}: ${text}`);
  cookie ||= reply.headers.getSetCookie().map(line => line.split(";")[0]).join("; ");
  return JSON.parse(text);
}

export async function draft(street_id, additions) {
  const id = await call("drafting/start", { street_id, title: "New rules" });
  for (const added of additions) await call("drafting/add_restriction", { id, restriction: added });
  return id;
}

export async function submitAndPublish(id) {
  for (const step of ["submit", "publish"]) {
    await call(`review/${step}`, { seen: (await call("drafts/one", { id })).version });
  }
}

// Adds a street with these restrictions, and returns its id.
export async function publish(name, length, restrictions) {
  const street_id = await call("streets/add", { name, side: "West side", length });
  await submitAndPublish(await draft(street_id, restrictions));
  return street_id;
}
