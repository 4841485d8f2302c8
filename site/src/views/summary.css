.summary :global(td) { overflow-wrap: anywhere }

/* This keeps to the right, clear of the toasts. */
.ending { max-width: 30rem; margin-inline-start: auto }

.bill { display: grid; gap: 0.3rem; margin-top: 0.75rem; font-size: 0.9rem }

p { margin: 0; overflow-wrap: anywhere }

.item { display: flex; justify-content: space-between; gap: 1rem }

.item b { min-width: 3rem; text-align: end }

.total { padding-block: 0.3rem; border-block: 1px solid var(--line); font-size: 1.15rem; font-weight: 700 }

.words { display: flex; align-items: baseline; gap: 0.75rem; margin-top: 0.3rem }

.words span { flex: none; color: var(--muted-foreground); font-size: 0.8rem }

q { font: italic 1.05rem / 1.35 var(--font-heading) }
