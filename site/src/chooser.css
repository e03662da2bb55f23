.choices { display: grid; gap: 0.5rem }

.choice {
  display: flex;
  gap: 0.9rem;
  align-items: center;
  padding: 0.6rem 1rem;
  border: 1px solid var(--border);
  border-radius: calc(var(--radius) + 2px);
  background: var(--card);
  text-align: start;
  white-space: normal;
}
.choice:hover { border-color: var(--muted-foreground) }
.choice[aria-pressed=true] { border-color: var(--primary-text); box-shadow: 0 0 0 1px var(--primary-text) }

/* This is drawn as a radio button. */
.choice::before { content: ""; flex: none; width: 1.1rem; height: 1.1rem; border: 1px solid var(--muted-foreground); border-radius: 50% }
.choice[aria-pressed=true]::before { border: 0.35rem solid var(--primary-text) }

.what { display: flex; flex: 1; flex-wrap: wrap; gap: 0 0.6rem; align-items: baseline }
.what strong { flex-basis: 100% }
.cost { display: grid; justify-items: end }
.cost strong { font: 600 1.25rem / 1.2 var(--font-heading) }

/* The room that Accept's bar leaves for a suggestion. */
.chooser { --tallest-choice: 7rem }
@media (width < 30rem) { .chooser { --tallest-choice: 10rem } }

.recap { display: none }

/* With no room for a column beside the grid, Accept and a recap come after it, as a bar. The
   request to pick again is drawn in the same place. */
@media (width < 56rem) {
  .chooser { display: flex; flex-direction: column; align-items: stretch }
  .chooser > aside { display: contents }
  .summary, form.accept-bar { padding: 1rem; border: 1px solid var(--border); border-radius: calc(var(--radius) + 2px); background: var(--card) }
  .accept-bar { order: 1 }
  form.accept-bar { gap: 0.4rem; padding-block: 0.6rem }
  .recap { display: grid; overflow-wrap: anywhere }
}

/* It sticks to the foot of the window, if that's tall enough. Over 48rem there's no nav to clear. */
@media (width < 56rem) and (height >= 30rem), (48rem < width < 56rem) and (height >= 24rem) {
  /* --look-bars is the header, which is 3.25rem high, and on a phone the nav along the bottom. */
  .accept-bar { position: sticky; bottom: calc(var(--look-bars) - 3rem); z-index: 3 }

  /* A button that gets the focus scrolls clear of the usual bar and the nav, which take 13rem. */
  .chooser :global(td button), .summary :global(button) { scroll-margin-bottom: 15rem }

  /* There's always room above for a suggestion. 20rem holds the bar with both of its messages, and
     keeps it from filling a tall window. If long names need more than that, they scroll. */
  form.accept-bar {
    display: flex;
    flex-direction: column;
    max-height: min(20rem, 100dvh - var(--look-bars) - var(--tallest-choice));
    box-shadow: 0 0 1rem rgb(0 0 0 / 0.15);
  }
  form.accept-bar > * { flex: none }
  form.accept-bar > p { flex: 0 1 auto; min-height: 2.5rem; overflow-y: auto }
}
