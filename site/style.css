@import "stet/look";

/* Black ink on warm paper, with process magenta for emphasis. */
@palette { color: #c2186b; gray: warm; buttons: ink }

:root {
  --font-heading: "Iowan Old Style", Charter, Georgia, "Liberation Serif", serif;
  --radius: 6px;
}

h1 { font-size: 2rem }
h2 { font-size: 1.35rem }

.brand { font-family: var(--font-heading); font-size: 1.15rem }
.brand .inks { width: 1.9rem; height: 1.9rem; flex: none; fill-opacity: 0.8 }
.entrance > .brand { display: flex; gap: 0.6rem; align-items: center; justify-content: center; margin-top: 6vh; font-size: 1.4rem; font-weight: 600; color: inherit; text-decoration: none }
.entrance .inks { width: 2.75rem; height: 2.75rem }
.short-form { max-width: 30rem }
.field-row { display: grid; grid-auto-flow: column; grid-auto-columns: minmax(0, 1fr); gap: 0.75rem }

.sign-in { width: 100%; max-width: 24rem; margin-inline: auto }
.signed-out { visibility: hidden }
.sign-in-again { width: 26rem; border: 0; background: none; box-shadow: none }
.sign-in-again[open] { display: grid; gap: 1rem }
.sign-in-again > .row { order: -1 }
.sign-in-again::backdrop { background: var(--background) }
fieldset[name=code] { display: contents }
