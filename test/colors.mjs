// Curb and hours are drawn in green just where parking is allowed. Stet's own tests can't see a
// color, so this reads the pixels that Chromium draws, in the light colors and in the dark.
import assert from "node:assert/strict";
import { withTab } from "./chromium.mjs";
import { call, cookie, draft, origin, publish, submitAndPublish, withServer } from "./server.mjs";

function onWeekdays(start, end, kind, priority, starts, ends, allows) {
  const schedule = { days: ["monday", "tuesday", "wednesday", "thursday", "friday"], starts, ends };
  return { span: { start, end }, rule: { kind, note: "", priority, schedule, allows } };
}

const permitBay = (start, end) => onWeekdays(start, end, "permit_bay", 10, "08:30:00", "18:30:00", { holders: ["R1"] });
const sharedBay = limit => {
  const { span, rule } = permitBay(10, 60);
  return { span, rule: { ...rule, short_stays: { allows: "anyone_else", limit } } };
};
const loading = onWeekdays(30, 40, "loading", 50, "07:00:00", "10:00:00", "nobody");

// Mon 8 Mar, 10:00 to 11:00. The server has the real clock, so the year is a far-off one.
const start = Date.UTC(2151, 2, 8, 10) / 60_000, end = start + 60;

const isGreen = ([red, green, blue]) => green > Math.max(red, blue) + 15;
const brightness = ([red, green, blue]) => 0.3 * red + 0.6 * green + 0.1 * blue;

// Pieces are found by what they say, and not by their class, which is what gives the color.
const curb = label => `.answers [aria-label="${label}"]`;
const monday = label => `.week [aria-label^="Mon"] [aria-label="${label}"]`;
const swatch = position => `.week .legend li:nth-child(${position}) i`;

await withServer(() => withTab(async tab => {
  const wrong = [];

  // Something green may have words on it, but anything else can't have one green pixel.
  async function check(path, { green, notGreen }) {
    for (const scheme of ["light", "dark"]) {
      await tab.visit(origin + path, cookie, scheme);
      const heading = await tab.pixels("h1");
      assert.equal(heading[0][1] < 128, scheme === "dark", `The page isn't ${scheme}.`);
      for (const selector of [...green, ...notGreen]) {
        const pixels = await tab.pixels(selector);
        const share = pixels.filter(isGreen).length / pixels.length;
        if (!(green.includes(selector) ? share > 0.75 : share === 0)) {
          wrong.push(`${Math.round(share * 100)}% of ${selector} is green, in the ${scheme} colors`);
        }
      }
    }
  }

  const street_id = await publish("Amwell Street", 80, [permitBay(10, 60), loading]);
  await check(`/?permit=none&start=${start}&end=${end}`, {
    green: [curb("0–10 m: May park"), curb("60–80 m: May park")],
    notGreen: [curb("10–60 m: May not")],
  });

  await check(`/streets/${street_id}?meter=10&permit=none`, {
    green: [monday("00:00–08:30: May park"), swatch(1)],
    notGreen: [monday("08:30–18:30: May not park (Permit bay)"), swatch(2)],
  });

  // A draft's week starts out at the first stretch that changes, for drivers who have no permit.
  const id = await draft(street_id, []);
  const { base } = await call("drafts/one", { id });
  const [restriction_id, seen] = Object.entries(base).find(([, it]) => it.rule.kind === "permit_bay");
  await call("drafting/remove_restriction", { id, restriction_id, seen });
  await check(`/drafts/${id}`, {
    green: [monday("08:30–18:30: Newly allowed"), monday("18:30–24:00: May park"), swatch(1), swatch(3)],
    notGreen: [swatch(2), swatch(4)],
  });

  const newBay = await draft(street_id, [permitBay(70, 80)]);
  await check(`/drafts/${newBay}`, {
    green: [monday("00:00–08:30: May park")],
    notGreen: [monday("08:30–18:30: Newly forbidden (Permit bay)")],
  });

  await call("stays/save", { stay: { street_id, span: { start: 60, end: 80 }, permit: null, start, end } });
  await submitAndPublish(newBay);
  await check("/stays", { green: [curb("60–70 m: May park")], notGreen: [curb("70–80 m: May not")] });

  // Limited hours are green too, but darker or lighter, so that it doesn't take an eye for hues.
  const shared = await publish("Myddelton Street", 80, [sharedBay(120)]);
  const [week, limited] = [`/streets/${shared}?meter=10&permit=none`, monday("08:30–18:30: Up to 2 hours")];
  await check(week, { green: [limited, swatch(2)], notGreen: [swatch(3)] });
  for (const scheme of ["light", "dark"]) {
    await tab.visit(origin + week, cookie, scheme);
    const [[withLimit], [without]] = [await tab.pixels(limited), await tab.pixels(monday("00:00–08:30: May park"))];
    if (Math.abs(brightness(withLimit) - brightness(without)) < 40) {
      wrong.push(`Limited hours look like unlimited ones, in the ${scheme} colors`);
    }
  }

  async function draftLimit(limit) {
    const id = await draft(shared, []);
    const [[restriction_id, seen]] = Object.entries((await call("drafts/one", { id })).base);
    await call("drafting/remove_restriction", { id, restriction_id, seen });
    await call("drafting/add_restriction", { id, restriction: sharedBay(limit) });
    return `/drafts/${id}`;
  }

  await check(await draftLimit(60), { green: [], notGreen: [monday("08:30–18:30: Now up to 1 hour")] });
  await check(await draftLimit(180), { green: [monday("08:30–18:30: Now up to 3 hours")], notGreen: [] });

  assert.deepEqual(wrong, []);
}));
