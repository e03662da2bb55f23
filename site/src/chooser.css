.choices { display: grid; gap: 0.5rem }

.choice {
  display: flex;
  gap: 0.9rem;
  align-items: center;
  padding: 0.6rem 1rem;
  border: 1px solid var(--border);
  border-radius: calc(var(--radius) + 2px);
  background: var(--card);
  text-align: start;
  white-space: normal;
}
.choice:hover { border-color: var(--muted-foreground) }
.choice[aria-pressed=true] { border-color: var(--primary-text); box-shadow: 0 0 0 1px var(--primary-text) }

/* This is drawn as a radio button. */
.choice::before { content: ""; flex: none; width: 1.1rem; height: 1.1rem; border: 1px solid var(--muted-foreground); border-radius: 50% }
.choice[aria-pressed=true]::before { border: 0.35rem solid var(--primary-text) }

.what { display: flex; flex: 1; flex-wrap: wrap; gap: 0 0.6rem; align-items: baseline }
.what strong { flex-basis: 100% }
.cost { display: grid; justify-items: end }
.cost strong { font: 600 1.25rem / 1.2 var(--font-heading) }

.chooser { --tallest-choice: 7rem }
@media (width < 30rem) { .chooser { --tallest-choice: 10rem } }

.recap { display: none }

/* With no room for a column beside the grid, Accept and a recap come after it. */
@media (width < 56rem) {
  .chooser { display: flex; flex-direction: column; align-items: stretch }
  .chooser > aside { display: contents }
  .summary, form.in-reach { padding: 1rem; border: 1px solid var(--border); border-radius: calc(var(--radius) + 2px); background: var(--card) }
  .in-reach { order: 1 }
  form.in-reach { gap: 0.4rem; padding-block: 0.6rem }
  .recap { display: grid; overflow-wrap: anywhere }
}

/* They stick to the foot of the window, if it's tall enough. Over 48rem there's no nav to clear. */
@media (width < 56rem) and (height >= 30rem), (48rem < width < 56rem) and (height >= 24rem) {
  /* The bars are the header, which is 3.25rem high, and on a phone the nav along the bottom. */
  .in-reach { position: sticky; bottom: calc(var(--look-bars) - 3rem); z-index: 3 }
  .chooser :global(td button), .summary :global(button) { scroll-margin-bottom: 15rem }

  /* There's always room above for a suggestion. If long names would take that, they scroll. */
  form.in-reach {
    display: flex;
    flex-direction: column;
    max-height: min(20rem, 100dvh - var(--look-bars) - var(--tallest-choice));
    box-shadow: 0 0 1rem rgb(0 0 0 / 0.15);
  }
  form.in-reach > * { flex: none }
  form.in-reach > p { flex: 0 1 auto; min-height: 2.5rem; overflow-y: auto }
}
