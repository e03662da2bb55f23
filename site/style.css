@import "stet/look";

/* Black ink on warm paper, with process magenta for emphasis. */
@palette { color: #c2186b; gray: warm; buttons: ink }

:root {
  --font-heading: "Iowan Old Style", Charter, Georgia, "Liberation Serif", serif;
  --font-size: 0.9375rem;
  --radius: 6px;
  --inked: light-dark(#4a4340, #b9b0aa);
  --cheaper: light-dark(#dff5e4, #16301f);
  --cheaper-text: light-dark(#0b612e, #86dda3);
  --same: light-dark(#dcf1fb, #12303d);
  --same-text: light-dark(#075a7d, #88d3f2);
}

h1 { font-size: 2rem; overflow-wrap: anywhere }
h2 { font-size: 1.15rem; overflow-wrap: anywhere }
form > p, .stack > p { margin: 0 }
main > p, .alert { overflow-wrap: anywhere }

.brand { font-family: var(--font-heading); font-size: 1.15rem }
.brand .inks { width: 1.9rem; height: 1.9rem; flex: none; fill-opacity: 0.8 }
.letterhead > .brand { display: flex; gap: 0.6rem; align-items: center; justify-content: center; margin-top: 6vh; font-size: 1.4rem; font-weight: 600; color: inherit; text-decoration: none }
.letterhead .inks { width: 2.75rem; height: 2.75rem }
.short-form { max-width: 30rem }
.field-row { display: grid; grid-auto-flow: column; grid-auto-columns: minmax(0, 1fr); gap: 0.75rem }
.badge.same { background: var(--same); color: var(--same-text) }
nav .count { padding: 0.05em 0.45em; border-radius: 1em; background: var(--primary-text); color: var(--background); font-size: 0.8em; font-weight: 600 }
.full-width { width: 100% }
.comparison .badge { margin-inline: 0.25rem 0 }
.rate-list td button { margin-inline: 0 }
.stale { opacity: 0.5; transition: opacity 0.2s 0.3s }

/* On a tablet, an estimator's five links leave no room for the brand's words. */
@media (48rem < width < 66rem) {
  .shell > header:has(nav > :nth-child(5)) .brand { font-size: 0 }
  .shell > header:has(nav > :nth-child(5)) nav svg { display: none }
}

/* On a phone, the aside comes between the first part and the rest. */
.with-aside { display: grid; grid-template-columns: minmax(0, 1fr); gap: 1.25rem 2rem; align-items: start }
@media (min-width: 56rem) {
  .with-aside { grid-template-columns: minmax(0, 1fr) 22rem; grid-template-rows: auto 1fr }
  .with-aside > aside { position: sticky; top: 5rem; grid-area: 1 / 2 / span 2 }
}

.sign-in { width: 100%; max-width: 24rem; margin-inline: auto }
.signed-out { visibility: hidden }
.sign-in-again { width: 26rem; border: 0; background: none; box-shadow: none }
.sign-in-again[open] { display: grid; gap: 1rem }
.sign-in-again > .row { order: -1 }
.sign-in-again::backdrop { background: var(--background) }
fieldset[name=code] { display: contents }
