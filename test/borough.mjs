// Publishes 500 ordinary streets and one that's as long and as crowded as a street can be. Then it
// checks a 31-day search, before and after the server is killed, and a visitor's longest text.
import assert from "node:assert/strict";
import { spawn } from "node:child_process";
import { once } from "node:events";
import { mkdtempSync, rmSync } from "node:fs";
import { tmpdir } from "node:os";
import { join } from "node:path";

const data = mkdtempSync(join(tmpdir(), "borough-"));
const manager = { email: "manager@example.com", password: "a-long-password" };
const everyDay = ["monday", "tuesday", "wednesday", "thursday", "friday", "saturday", "sunday"];
let server, port, cookie = "";

async function start() {
  const env = { PORT: "0", DATA: data, ADMIN_EMAIL: manager.email, ADMIN_PASSWORD: manager.password };
  server = spawn(process.argv[2], { env, stdio: ["ignore", "pipe", "ignore"], timeout: 300_000 });
  port = String((await once(server.stdout, "data"))[0]).match(/ready (\d+)/)[1];
}

async function kill() {
  server.kill("SIGKILL");
  await once(server, "exit");
}

async function call(name, args) {
  const reply = await fetch(`http://127.0.0.1:${port}/_calls/${name}`, {
    method: "POST",
    headers: { "content-type": "application/json", cookie },
    body: JSON.stringify(args),
  });
  const text = await reply.text();
  assert.equal(reply.status, 200, `${name}: ${text}`);
  cookie ||= reply.headers.getSetCookie().map(line => line.split(";")[0]).join("; ");
  return JSON.parse(text);
}

// Each `number` gives different hours, so that a search can skip as little as possible.
function restriction(start, end, number, allows) {
  const minute = String(number).padStart(2, "0");
  const schedule = { days: everyDay, starts: `07:${minute}:00`, ends: `18:${minute}:00` };
  const rule = { kind: "permit_bay", note: "", priority: number + 1, schedule, allows };
  return { span: { start, end }, rule };
}

async function publish(name, length, restrictions) {
  const street_id = await call("streets/add", { name, side: "West side", length });
  const id = await call("drafting/start", { street_id, title: "First rules" });
  for (const added of restrictions) await call("drafting/add_restriction", { id, restriction: added });
  for (const step of ["submit", "publish"]) {
    await call(`review/${step}`, { seen: (await call("drafts/one", { id })).version });
  }
}

async function checkSearch() {
  const start = Date.UTC(2150, 0, 1, 12) / 60_000;
  const stay = { start, end: start + 31 * 1_440 };
  const began = performance.now();
  const { found } = (await call("search/find", { choice: { chosen: "R1" }, ...stay, street_name: "" })).outcome;
  console.log(`The search took ${Math.round(performance.now() - began)} ms.`);
  assert.deepEqual([found.searched, found.meters], [501, 500 * 190 + 5_000]);
  assert.equal(found.streets[0].details.name, "Long Road");
}

// The quickest of three tries, in milliseconds.
async function timeLongName() {
  let quickest = Infinity;
  for (const _ of numbers(3)) {
    const began = performance.now();
    await call("search/find", { choice: "usual", street_name: "É".repeat(900_000) });
    quickest = Math.min(quickest, performance.now() - began);
  }
  return quickest;
}

const numbers = count => [...Array(count).keys()];
const residents = { holders: ["R1"] };
const ordinary = [
  ...numbers(7).map(i => restriction(i * 20, i * 20 + 70, i, residents)),
  restriction(100, 110, 50, "nobody"),
];

try {
  await start();
  await call("account/sign_in", manager);
  await call("permits/add", { code: "R1", name: "Resident" });
  await publish("Long Road", 5_000, numbers(60).map(i => restriction(i, 5_000 - i, i, residents)));
  const withOneStreet = await timeLongName();
  await Promise.all(numbers(10).map(async worker => {
    for (const i of numbers(50)) await publish(`Road ${worker * 50 + i}`, 200, ordinary);
  }));
  const withAll = await timeLongName();
  assert.ok(withAll < 10 * withOneStreet + 200, `A long name took ${withAll} ms, up from ${withOneStreet}.`);
  await checkSearch();
  await kill();
  await start();
  await checkSearch();
} finally {
  if (server.exitCode === null && server.signalCode === null) await kill();
  rmSync(data, { recursive: true });
}
