.grid-heading { margin-top: 1rem }
.price-grid :global(td) { padding-block: 3px; border: 0 }
.price-grid :global(th + th) { padding-inline: 0.25rem 0.7rem }
.price-grid :global(td:has(button)) { padding-inline: 3px }

.price { display: grid; gap: 0; width: 100%; padding: 0.45rem 0.5rem; border-radius: var(--radius); background: var(--muted); text-align: end; justify-content: end; white-space: nowrap }
.price small { color: inherit; font-size: 0.75rem }
.price.cheaper { background: var(--cheaper); color: var(--cheaper-text) }
.price.same { background: var(--same); color: var(--same-text) }
.price:hover { box-shadow: inset 0 0 0 1px currentColor }
.price[aria-pressed=true] { box-shadow: inset 0 0 0 2px var(--primary-text) }
