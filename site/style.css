@import "stet/look";

/* The blue of a British parking sign. */
@palette { color: #1450a3; gray: cool }

/* A form's fields, side by side where there's room. */
.fields { display: grid; grid-template-columns: repeat(auto-fit, minmax(10rem, 1fr)); gap: 1rem; align-items: start }

form.card:not(.sign-in) { max-width: none }
form > p, .result > p { margin: 0 }
.list small.danger { color: light-dark(#b71c1c, #ff8a80) }
.list small.warning { color: light-dark(#8a5300, #f5c518) }
nav .badge.danger { background: #c62828; color: white }

.sign-in { width: 100%; max-width: 24rem; margin-inline: auto }
.signed-out { visibility: hidden }
.sign-in-again { width: 26rem; border: 0; background: none; box-shadow: none }
.sign-in-again[open] { display: grid; gap: 1rem }
.sign-in-again > .row { order: -1 }
.sign-in-again::backdrop { background: var(--background) }
fieldset[name=code] { display: contents }
.landmark-fields { display: grid; grid-template-columns: 1fr 7rem auto; gap: .5rem; align-items: start }
.landmark-fields input { width: 100% }

.street-cards { display: grid; grid-template-columns: repeat(auto-fill, minmax(min(22rem, 100%), 1fr)); gap: 1rem }
.street-card { color: inherit; text-decoration: none; margin: 0; align-content: start }
.street-card:hover { border-color: var(--primary) }
.street-card > .badge { justify-self: start; align-self: start }

/* Each kind of restriction has a color, and one for what's written on it. */
.kind-permit_bay { --kind: #2563c9; --on-kind: white }
.kind-free_parking { --kind: #15803d; --on-kind: white }
.kind-disabled_bay { --kind: #4cc9e6; --on-kind: #04242c }
.kind-loading { --kind: #8b46d1; --on-kind: white }
.kind-no_waiting { --kind: #f5c518; --on-kind: #221a00 }
.kind-suspension { --kind: #e0521b; --on-kind: white }
:root { --bare-curb: light-dark(#dde2e9, #566070); --asphalt: light-dark(#333a46, #232933) }

/* The drawing of a street. */
.curb { display: grid; gap: .25rem; font-size: .75rem; direction: ltr; print-color-adjust: exact }
.bar, .axis, .landmarks { position: relative }
.bar { height: 2.75rem; isolation: isolate }
.piece { position: absolute; inset-block: 0; display: grid; overflow: hidden; container-type: inline-size }
.bar > .piece { background: var(--bare-curb); border-radius: 4px }

/* A narrow piece is widened to the right, or to the left at the bar's end, and has no joins. Whatever
   restricts parking goes over whatever doesn't, and then the narrower goes on top. */
.piece { min-width: 3px; right: 0; justify-self: start }
.piece:is(.limited, .gained) { z-index: 1 }
.piece:is(.forbidden, .lost, :has(> i)) { z-index: calc(2 + var(--layer)) }
@container (width >= 8px) {
  .bar > .piece::after { content: ""; position: absolute; inset: 0; border-inline: 1px solid var(--card); border-radius: inherit; pointer-events: none }
}

.stretches i { background: var(--kind) }
.stretches b {
  position: absolute; inset: 0; margin: auto; width: 1.4rem; height: 1.4rem; display: grid; place-items: center;
  border-radius: 50%; background: var(--card); color: var(--foreground);
}
.stretches span { position: absolute; inset: 0; cursor: pointer }

/* The chosen stretch's frame stays off its neighbors, and a letter leaves room for every stripe. */
.stretches .selected { box-shadow: 0 -3px var(--foreground), 0 3px var(--foreground) }
@container (width >= 1rem) { .stretches > .piece.selected::after { border-inline: 3px solid var(--foreground) } }
@container (width < 2.25rem) { .stretches i:nth-child(3) ~ span b { display: none } }
.stretches .selected b { background: var(--foreground); color: var(--card) }
@container (width < 1.5rem) { .piece b { display: none } }
.street-card .bar { height: 1.75rem }

/* The scale is painted on the road. */
.axis { height: 1.6rem; border-radius: 4px; background: var(--asphalt); color: #e8ebf0; font-variant-numeric: tabular-nums }
.axis span { position: absolute; inset-block: 0; padding: .25rem; border-left: 1px solid #ffffff59; white-space: nowrap }
.axis span:first-child, .axis span:last-child { border: 0; padding-inline: .4rem }
.axis span:last-child { translate: -100% }

.landmarks { height: 1.25rem; color: var(--muted-foreground) }
.landmarks:has(.upper) { height: 2.4rem }
.landmarks span {
  position: absolute; bottom: 0; height: 1.25rem; padding-inline: .3rem; line-height: 1.1rem;
  border-left: 1px solid; overflow: hidden; white-space: nowrap; text-overflow: ellipsis;
}
.landmarks .upper { height: 100% }
.landmarks span:not(.upper) { z-index: 1 }
.landmarks .leans-left { border-left: 0; border-right: 1px solid; text-align: right }

.legend { display: flex; flex-wrap: wrap; gap: .25rem 1rem; padding: 0; list-style: none; font-size: .8rem; color: var(--muted-foreground) }
.legend li { display: flex; align-items: center; gap: .4rem; margin: 0 }
.legend i { width: .8rem; height: .8rem; border-radius: 3px; background: var(--kind, var(--bare-curb)) }

.sign { display: flex; gap: .75rem; align-items: start; min-width: 0; overflow-wrap: anywhere }
.sign > div { display: grid; line-height: 1.4 }
.sign > div > :not(strong) { font-size: .875rem; color: var(--muted-foreground) }
.emblem { flex: none; display: grid; place-items: center; width: 2.5rem; height: 2.5rem; border-radius: .5rem; font-size: 1.2rem; background: var(--kind); color: var(--on-kind) }
.stretch-rules { align-content: start }
.columns:has(> .stretch-rules) { --column-width: 21rem; gap: 1.5rem 2.5rem }
[role=tablist] { overflow-x: auto; white-space: nowrap }

/* Whether parking is allowed, and how a draft would change that. */
.allowed { --kind: light-dark(#bfe8cb, #1f5c38) }
.limited { --kind: light-dark(#5fc486, #3f9e66); color: #04200f }
.forbidden { --kind: light-dark(#cdd3dc, #454e5c) }
.gained { --kind: repeating-linear-gradient(45deg, #22c55e 0 6px, #16a34a 6px 12px); color: #04200f }
.lost { --kind: repeating-linear-gradient(135deg, #c62828 0 6px, #ad1f1f 6px 12px); color: white }
.bar > .piece:is(.allowed, .limited, .forbidden, .gained, .lost) { background: var(--kind) }
.piece small { place-self: center; white-space: nowrap; font-size: .7rem; color: inherit }
.piece small.limit { white-space: normal; line-height: 1; text-align: center }
@container (width < 4.5rem) { .piece > small { display: none } }

.days { display: grid; grid-template-columns: auto 1fr; gap: .25rem .75rem; align-items: center; font-size: .8rem; print-color-adjust: exact }
.days .bar { height: 1.5rem }
.days .limit-hours { grid-column: 2; margin: -.15rem 0 0; font-size: .75rem; line-height: 1.3 }
.days .limit-hours b { font-weight: 600 }
.days .limit-hours span { white-space: nowrap }
.days .limit-hours + span, .days .limit-hours + span + .bar { margin-top: .35rem }
.days .hours { grid-column: 2; display: grid; grid-template-columns: repeat(4, 1fr); color: var(--muted-foreground); font-size: .7rem }
.days .hours span { border-left: 1px solid; padding-left: .25rem }
.week select { width: auto }
.week .end { --gap: .25rem }

/* A draft beside what's published. */
.before .bar { height: 1.75rem }
.changed { position: relative; height: 1.25rem }
.changed .piece { border: solid var(--foreground); border-width: 0 1px; background: color-mix(in srgb, var(--foreground) 12%, transparent); font-weight: 600 }
@container (width >= 3.9rem) { .changed small { display: block } }
.rule-change { flex-wrap: nowrap; align-items: start }
.effects { display: grid; margin: 0; font-size: .875rem }
.effects dt { font-weight: 600; color: var(--foreground) }
.effects dd { margin: 0 }
.effects dd + dt { margin-top: .5rem }

.restrictions > li { align-items: start; flex-wrap: wrap }
.restrictions > li > .stack { --gap: .25rem; flex: 1 1 14rem }
.restrictions .removed .sign { opacity: .65 }
.restrictions .removed .sign strong { text-decoration: line-through }
.restrictions > li > .badge { margin-top: .45rem }
.restrictions .stack > :is(small, .was) { margin-left: 3.25rem }
.row-buttons { margin-left: auto; --gap: 0; flex-wrap: nowrap }

dialog label :has(> [role=combobox]), dialog [role=combobox] { width: 100% }
dialog.editor { width: 52rem }
.editor .fields { grid-template-columns: repeat(auto-fit, minmax(8.75rem, 1fr)) }
.preview { --gap: .5rem }
.choices { display: flex; flex-wrap: wrap; gap: .25rem 1.25rem; border: 0; padding: 0; margin: 0 }
.reason { white-space: pre-line; overflow-wrap: anywhere }

/* The search form stays beside its results where there's room. */
.finder { display: grid; grid-template-columns: minmax(0, 1fr); gap: 1.5rem; align-items: start }
@media (width >= 56rem) {
  .finder { grid-template-columns: 21rem minmax(0, 1fr) }
  .finder > form { position: sticky; top: 5rem }
}
.search fieldset { display: grid; grid-template-columns: minmax(0, 4fr) minmax(0, 3fr); gap: .5rem; border: 0; padding: 0; margin: 0; align-items: start }
.search :is(input, select), .search > button { width: 100% }
.trial-title { overflow-wrap: anywhere }
.presets { --gap: .4rem }
.bar > .offered { background: #15803d; color: white }
.answers { height: 2.25rem }
.answers b { place-self: center; display: grid; font-size: 1rem }
.answers .forbidden b { color: var(--muted-foreground) }
.result { gap: .5rem }
.result > header { flex-wrap: nowrap; align-items: baseline; margin: 0 }
.result hgroup { display: flex; flex-wrap: wrap; align-items: baseline; gap: 0 .6rem }
.result h3 { font-size: 1.1rem }
.result details, .was { border: 0; font-size: .875rem }
.result summary, .was summary { padding-block: .25rem; color: var(--muted-foreground); width: fit-content; gap: .5rem }
.result h3 a { color: inherit; text-decoration: none }
.offers:empty { display: none }
.result li small { white-space: normal; overflow-wrap: anywhere }  /* The look would cut off a long time to move by, or a note. */
.stay .answers { border-radius: 4px; background: color-mix(in srgb, var(--bare-curb) 35%, transparent) }
.stay .answers .forbidden { --kind: #c62828 }
.stay .answers .forbidden b { color: white }
