@import "stet/look";

/* The blue of a British parking sign. */
@palette { color: #1450a3; gray: cool }

/* A form's fields, side by side where there's room. */
.fields { display: grid; grid-template-columns: repeat(auto-fit, minmax(10rem, 1fr)); gap: 1rem; align-items: start }

.sign-in { width: 100%; max-width: 24rem; margin-inline: auto }
.signed-out { visibility: hidden }
.sign-in-again { width: 26rem; border: 0; background: none; box-shadow: none }
.sign-in-again[open] { display: grid; gap: 1rem }
.sign-in-again > .row { order: -1 }
.sign-in-again::backdrop { background: var(--background) }
fieldset[name=code] { display: contents }
.landmark-fields { display: grid; grid-template-columns: 1fr 7rem auto; gap: .5rem; align-items: start }
.landmark-fields input { width: 100% }

.street-cards { display: grid; grid-template-columns: repeat(auto-fill, minmax(min(22rem, 100%), 1fr)); gap: 1rem }
.street-card { color: inherit; text-decoration: none; margin: 0; align-content: start }
.street-card:hover { border-color: var(--primary) }
