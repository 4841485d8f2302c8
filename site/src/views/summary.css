/* Each column is as wide as its longest word, so six of them fit a tablet. */
.summary :global(td) { min-width: 0 }

/* On a card, a name that doesn't fit beside its label goes under it. */
@media (max-width: 30rem) {
  .summary :global(td:not(:first-child):has(.name-text)) { display: flex; flex-wrap: wrap; padding-inline-start: 0 }
  .summary :global(td:not(:first-child):has(.name-text))::before { position: static; width: 7.75rem; margin: 0 }
  .value { flex: 1 }
}

/* This keeps to the right, clear of the toasts. */
.ending { max-width: 30rem; margin-inline-start: auto }

.bill { display: grid; gap: 0.3rem; margin-top: 0.75rem; font-size: 0.9rem }

p { margin: 0 }

.item { display: flex; flex-wrap: wrap; justify-content: end; gap: 0 1rem }

.item > span { flex: 1 8rem }

.item b { text-align: end }

.total { padding-block: 0.3rem; border-block: 1px solid var(--line); font-size: 1.15rem; font-weight: 700 }

.words { display: flex; align-items: baseline; gap: 0.75rem; margin-top: 0.3rem }

.words span { flex: none; color: var(--muted-foreground); font-size: 0.8rem }

q { font: italic 1.05rem / 1.35 var(--font-heading) }
