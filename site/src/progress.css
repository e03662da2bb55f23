.progress { margin: 0; padding: 0; list-style: none }

li { position: relative; margin: 0; padding-block-end: 1.5rem; padding-inline-start: 2rem; --dot: var(--inked) }
li:last-child { padding-block-end: 0 }
li::before { content: ""; position: absolute; inset-inline-start: 0; top: 0.25rem; width: 0.9rem; height: 0.9rem; border-radius: 50%; background: var(--dot) }
li:not(:last-child)::after { content: ""; position: absolute; inset-inline-start: calc(0.45rem - 1px); inset-block: 1.4rem 0; width: 2px; background: var(--border) }

.confirmed { --dot: var(--cheaper-text) }
.declined { --dot: var(--destructive) }
.to-come { --dot: none; color: var(--muted-foreground) }
.to-come::before { border: 2px dotted }

p { margin: 0 }
blockquote { width: fit-content; margin: 0.5rem 0 0; padding: 0.5rem 0.75rem; border-radius: var(--radius); background: var(--muted); color: inherit; white-space: pre-wrap; overflow-wrap: anywhere }
