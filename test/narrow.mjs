// However short it is, a restriction, a refused span or a forbidden or lost time has three pixels of
// its own color. This counts those that Chromium draws, on a phone and on a wide screen.
import assert from "node:assert/strict";
import { withTab } from "./chromium.mjs";
import { call, cookie, draft, origin, submitAndPublish, withServer } from "./server.mjs";

const days = ["monday", "tuesday", "wednesday", "thursday", "friday", "saturday", "sunday"];
const clock = minute => new Date(minute * 60_000).toISOString().slice(11, 19);

// For nobody, every day, between two minutes of the day.
function closed(kind, start, end, from = 0, to = 0) {
  const schedule = { days, starts: clock(from), ends: clock(to) };
  return { span: { start, end }, rule: { kind, note: "", priority: 30, schedule, allows: "nobody" } };
}

// The light colors. Lost hours are striped with two reds.
const colors = {
  disabled_bay: [0x4cc9e6],
  forbidden: [0xcdd3dc],
  lost: [0xc62828, 0xad1f1f],
};

const matches = (pixel, name) => [0, 1, 2].every(i => {
  const wanted = colors[name].map(it => it >> (16 - 8 * i) & 255);
  return Math.min(...wanted) - 2 <= pixel[i] && pixel[i] <= Math.max(...wanted) + 2;
});

// The most pixels of a color that are side by side, on or within three pixels of part of a bar.
function widest(rows, { color, start, end }, whole) {
  const [left, right] = [start, end].map(it => it / whole * rows[0].length);
  return Math.max(...rows.map(row => {
    const near = row.slice(Math.max(0, Math.floor(left) - 3), Math.ceil(right) + 3);
    return Math.max(...near.map(it => matches(it, color) ? "#" : " ").join("").split(" ").map(it => it.length));
  }));
}

// The server has the real clock, so the year is a far-off one.
const start = Date.UTC(2151, 2, 8, 9) / 60_000, end = start + 120;
const week = [1, 2, 3, 4, 5, 6, 7].map(day => `.days .bar:nth-of-type(${day})`);

await withServer(() => withTab(async tab => {
  const wrong = [];

  // Each of `drawings` is some bars, how many meters or minutes they're across, and what's on them.
  async function check(path, ...drawings) {
    await tab.visit(origin + path, cookie, "light");
    for (const width of [390, 1_280]) {
      await tab.resize(width);
      for (const [bars, whole, marks] of drawings) {
        for (const bar of bars) {
          const rows = await tab.rows(bar);
          for (const mark of marks) {
            const pixels = widest(rows, mark, whole);
            if (pixels < 3) wrong.push(`${mark.color} at ${mark.start} has ${pixels} pixels in ${bar}, at ${width} wide`);
          }
        }
      }
    }
  }

  const street_id = await call("streets/add", { name: "Long Road", side: "West side", length: 1_000 });
  const id = await draft(street_id, [closed("disabled_bay", 500, 505), closed("loading", 0, 100, 480, 490)]);
  const bay = color => [{ color, start: 500, end: 505 }], tenMinutes = color => [{ color, start: 480, end: 490 }];
  await check(`/drafts/${id}`, [[".after .bar"], 1_000, bay("disabled_bay")], [week, 1_440, tenMinutes("lost")]);
  await submitAndPublish(id);
  await check(`/streets/${street_id}`, [[".stretches"], 1_000, bay("disabled_bay")], [week, 1_440, tenMinutes("forbidden")]);
  await check("/streets", [[".stretches"], 1_000, bay("disabled_bay")]);
  await check(`/?permit=none&start=${start}&end=${end}`, [[".answers"], 1_000, bay("forbidden")]);

  assert.deepEqual(wrong, []);
}));
