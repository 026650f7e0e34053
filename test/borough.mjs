// Publishes 500 ordinary streets and one that's as long and as crowded as a street can be. Then it
// checks that a visitor's longest texts cost no more than with one street, and checks a 31-day
// search, before and after the server is killed. The longest street's limits have to be counted
// through all of that, and through a night when the clocks go back. Every restriction has a note.
// Last, it tries that search against a draft that would double such a street's restrictions.
import assert from "node:assert/strict";
import { call, draft, kill, publish, start, submitAndPublish, withServer } from "./server.mjs";

const everyDay = ["monday", "tuesday", "wednesday", "thursday", "friday", "saturday", "sunday"];

// Each `number` gives different hours, so that a search can skip as little as possible.
function restriction(start, end, number, allows) {
  const minute = String(number).padStart(2, "0");
  const schedule = { days: everyDay, starts: `07:${minute}:00`, ends: `18:${minute}:00` };
  const rule = { kind: "permit_bay", note: `Note ${number}`, priority: number + 1, schedule, allows };
  return { span: { start, end }, rule };
}

function withShortStays({ span, rule }) {
  return { span, rule: { ...rule, short_stays: { allows: { holders: ["R1"] }, limit: 720 } } };
}

const arrival = Date.UTC(2150, 9, 20, 12) / 60_000;
const stay = { start: arrival, end: arrival + 31 * 1_440 };

async function checkSearch() {
  const began = performance.now();
  const { found } = (await call("search/find", { choice: { chosen: "R1" }, ...stay, street_name: "" })).outcome;
  console.log(`The search took ${Math.round(performance.now() - began)} ms.`);
  assert.deepEqual([found.searched, found.meters], [501, 500 * 190 + 5_000]);
  assert.equal(found.streets[0].details.name, "Long Road");
  assert.deepEqual(found.streets[0].answers.map(it => it.notes.length), [60]);
}

// Each text that a visitor can send to a query, as long as a request can hold.
const longCalls = ["É", "a", "r ", "o’"].flatMap(piece => {
  const text = piece.repeat(1_800_000 / Buffer.byteLength(piece));
  return [
    [`search/find by "${piece}"`, "search/find", { choice: "usual", street_name: text }],
    [`search/find for "${piece}"`, "search/find", { choice: { chosen: text }, street_name: "" }],
    [`streets/list by "${piece}"`, "streets/list", { name: text }],
    [`streets/one at "${piece}"`, "streets/one", { id: text }, 404],
  ];
});

// The quickest of three tries at each, in milliseconds.
async function timeLongCalls() {
  const times = new Map();
  for (const [label, name, args, status] of [...longCalls, ...longCalls, ...longCalls]) {
    const began = performance.now();
    await call(name, args, status);
    times.set(label, Math.min(times.get(label) ?? Infinity, Math.round(performance.now() - began)));
  }
  return times;
}

const numbers = count => [...Array(count).keys()];
const residents = { holders: ["R1"] };
const ordinary = [
  ...numbers(7).map(i => restriction(i * 20, i * 20 + 70, i, residents)),
  restriction(100, 110, 50, "nobody"),
];

const crowded = inset => numbers(60).map(i => withShortStays(restriction(inset + i, 5_000 - inset - i, i, "nobody")));

// A draft can add 60 restrictions before another 60 are published.
async function checkTrial() {
  const street_id = await call("streets/add", { name: "Long Road", side: "East side", length: 5_000 });
  const id = await draft(street_id, [...crowded(60).slice(1), restriction(100, 110, 59, "nobody")]);
  await submitAndPublish(await draft(street_id, crowded(0)));
  const began = performance.now();
  const { found } = (await call("trial/find", { id, choice: { chosen: "R1" }, ...stay })).search.outcome;
  console.log(`Trying the draft took ${Math.round(performance.now() - began)} ms.`);
  assert.deepEqual([found.searched, found.meters], [1, 4_990]);
}

await withServer(async () => {
  await publish("Long Road", 5_000, crowded(0));
  const withOneStreet = await timeLongCalls();
  await Promise.all(numbers(10).map(async worker => {
    for (const i of numbers(50)) await publish(`Road ${worker * 50 + i}`, 200, ordinary);
  }));
  const slower = [...await timeLongCalls()].filter(([label, ms]) => ms > 10 * withOneStreet.get(label) + 200);
  assert.deepEqual(slower, [], "A long text mustn't be read again for each street.");
  await checkSearch();
  await kill();
  await start();
  await checkSearch();
  await checkTrial();
});
