// However short it is, a restriction, a refused span or a forbidden or lost time has three pixels of
// its own color. This counts those that Chromium draws, on a phone and on a wide screen.
import assert from "node:assert/strict";
import { withTab } from "./chromium.mjs";
import { call, cookie, draft, origin, publish, submitAndPublish, withServer } from "./server.mjs";

const days = ["monday", "tuesday", "wednesday", "thursday", "friday", "saturday", "sunday"];
const clock = minute => new Date(minute * 60_000).toISOString().slice(11, 19);

// For nobody, every day, between two minutes of the day.
function closed(kind, start, end, from = 0, to = 0) {
  const schedule = { days, starts: clock(from), ends: clock(to) };
  return { span: { start, end }, rule: { kind, note: "", priority: 30, schedule, allows: "nobody" } };
}

const open = (kind, start, end) => {
  const { span, rule } = closed(kind, start, end);
  return { span, rule: { ...rule, priority: 10, allows: "everyone" } };
};

// The light colors. Lost hours are striped with two reds.
const colors = {
  disabled_bay: [0x4cc9e6],
  permit_bay: [0x2563c9],
  free_parking: [0x15803d],
  loading: [0x8b46d1],
  no_waiting: [0xf5c518],
  suspension: [0xe0521b],
  forbidden: [0xcdd3dc],
  spoiled: [0xc62828],
  lost: [0xc62828, 0xad1f1f],
};

const matches = (pixel, name) => [0, 1, 2].every(i => {
  const wanted = colors[name].map(it => it >> (16 - 8 * i) & 255);
  return Math.min(...wanted) - 2 <= pixel[i] && pixel[i] <= Math.max(...wanted) + 2;
});

// The most pixels of a color that are side by side, on or within three pixels of part of a bar.
function widest(rows, { color, start, end }, whole) {
  const [left, right] = [start, end].map(it => it / whole * rows[0].length);
  return Math.max(...rows.map(row => {
    const near = row.slice(Math.max(0, Math.floor(left) - 3), Math.ceil(right) + 3);
    return Math.max(...near.map(it => matches(it, color) ? "#" : " ").join("").split(" ").map(it => it.length));
  }));
}

// The server has the real clock, so the year is a far-off one.
const start = Date.UTC(2151, 2, 8, 9) / 60_000, end = start + 120;
const week = [1, 2, 3, 4, 5, 6, 7].map(day => `.days .bar:nth-of-type(${day})`);

await withServer(() => withTab(async tab => {
  const wrong = [];

  // Each of `drawings` is some bars, how many meters or minutes they're across, and what's on them.
  async function check(path, ...drawings) {
    await tab.visit(origin + path, cookie, "light");
    for (const width of [390, 1_280]) {
      await tab.resize(width);
      for (const [bars, whole, marks] of drawings) {
        for (const bar of bars) {
          const rows = await tab.rows(bar);
          for (const mark of marks) {
            const pixels = widest(rows, mark, whole);
            if (pixels < 3) wrong.push(`${mark.color} at ${mark.start} has ${pixels} pixels in ${bar}, at ${width} wide`);
          }
        }
      }
    }
  }

  const street_id = await call("streets/add", { name: "Long Road", side: "West side", length: 1_000 });
  const id = await draft(street_id, [closed("disabled_bay", 500, 505), closed("loading", 0, 100, 480, 490)]);
  const bay = color => [{ color, start: 500, end: 505 }], tenMinutes = color => [{ color, start: 480, end: 490 }];
  await check(`/drafts/${id}`, [[".after .bar"], 1_000, bay("disabled_bay")], [week, 1_440, tenMinutes("lost")]);
  await submitAndPublish(id);
  await check(`/streets/${street_id}`, [[".stretches"], 1_000, bay("disabled_bay")], [week, 1_440, tenMinutes("forbidden")]);
  await check("/streets", [[".stretches"], 1_000, bay("disabled_bay")]);
  await check(`/?permit=none&start=${start}&end=${end}`, [[".answers"], 1_000, bay("forbidden")]);

  // On the longest street: at each end, on bare curb, before, inside and after a long restriction,
  // with a gap before one, and in a crowd. The lengths are from far under a pixel to a few pixels.
  for (const length of [1, 15, 40, 70]) {
    const starts = [0, 500, 1_000 - length, 1_500, 2_000, 2_499 - length, 5_000 - length];
    const spans = starts.map(start => ({ start, end: start + length }));
    const crowd = Array.from({ length: 40 }, (_, i) => ({ start: 4_000 + i * 2, end: 4_001 + i * 2 }));
    const marks = color => [...spans, { start: 4_000, end: 4_080 }].map(span => ({ color, ...span }));
    const [bays, refused] = [marks("disabled_bay"), marks("forbidden")];

    const name = `Road of ${length}`, stay = `permit=none&start=${start}&end=${end}`;
    const street_id = await publish(name, 5_000, [open("permit_bay", 1_000, 2_000), open("permit_bay", 2_500, 3_500)]);
    const saved = { street_id, span: { start: 0, end: 5_000 }, permit: null, start, end };
    await call("stays/save", { stay: saved });
    const id = await draft(street_id, [...spans, ...crowd].map(it => closed("disabled_bay", it.start, it.end)));
    await check(`/drafts/${id}`, [[".after .bar"], 5_000, bays]);
    await check(`/drafts/${id}/try?${stay}`, [[".answers"], 5_000, refused]);
    await submitAndPublish(id);
    await check(`/?${stay}&street=${name}`, [[".answers"], 5_000, refused]);
    await check("/stays", [[".answers"], 5_000, marks("spoiled")]);
    await call("stays/remove", { stay: saved });
    await check("/streets", [[`[href="/streets/${street_id}"] .bar`], 5_000, bays]);

    // The stretch that's chosen is marked, whether it's a short one, its neighbor or a gap.
    for (const meter of [500, 1_200, 2_499]) await check(`/streets/${street_id}?meter=${meter}`, [[".stretches"], 5_000, bays]);
  }

  // A stretch's letter mustn't hide any of its stripes, at any width.
  const kinds = ["permit_bay", "free_parking", "disabled_bay", "loading", "no_waiting", "suspension"];
  for (const length of [1, 80, 90, 100, 110, 120]) {
    const street_id = await publish(`Stripes of ${length}`, 1_000, kinds.map(kind => closed(kind, 0, length)));
    await check(`/streets/${street_id}`, [[".stretches"], 1_000, kinds.map(color => ({ color, start: 0, end: length }))]);
  }

  // One minute at each end of the day, by itself, and on each side of hours that are already closed.
  const minutes = color => [0, 240, 539, 720, 1_439].map(start => ({ color, start, end: start + 1 }));
  const busy = await publish("Busy Road", 10, [closed("loading", 0, 10, 540, 720)]);
  const closing = await draft(busy, minutes("").map(it => closed("no_waiting", 0, 10, it.start, it.end)));
  await check(`/drafts/${closing}`, [[week[1]], 1_440, minutes("lost")]);
  await submitAndPublish(closing);
  await check(`/streets/${busy}`, [[week[1]], 1_440, minutes("forbidden")]);

  assert.deepEqual(wrong, []);
}));
