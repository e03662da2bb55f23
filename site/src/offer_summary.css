.offer > * { margin: 0 }
.binding { overflow-wrap: anywhere }
.total { font: 600 2.75rem / 1.15 var(--font-heading); overflow-wrap: anywhere }

figure { display: grid; gap: 0.5rem; margin: 0 }
figcaption { font-size: 0.9rem; color: var(--muted-foreground) }
figcaption strong { color: var(--primary-text) }

.leaves { display: grid; grid-template-columns: repeat(16, minmax(0, 1.25rem)); gap: 3px }
.leaves small { grid-column: 1 / -1 }
.leaves span { aspect-ratio: 3 / 4; border-radius: 1px 4px 1px 1px }
.pile { display: flex; gap: 3px; height: 18px }
.pile span { min-width: 4px; border-radius: 2px }

.inked { background: var(--inked) }
.unused {
  border: 1px solid var(--primary-text);
  background: repeating-linear-gradient(135deg, transparent 0 3px, color-mix(in srgb, var(--primary-text) 35%, transparent) 3px 4px);
}
