.outcome { overflow: hidden; border-color: color-mix(in srgb, var(--ink) 45%, var(--sheet)) }

p { margin: 0 }

.banner {
  display: flex;
  align-items: center;
  gap: 0.75rem;
  margin: -1rem -1.25rem 0.8rem;
  padding: 0.8rem 1.25rem;
  background: var(--wash);
  color: var(--ink);
}

.banner :global(svg) { flex: none; width: 1.8rem; height: 1.8rem }

.banner h2 { color: inherit; font-size: 1.1rem }

.verdict { font-size: 0.72rem; font-weight: 700; letter-spacing: 0.12em; text-transform: uppercase }

.instruction, .note, .charge, dt { color: var(--muted-foreground); font-size: 0.8rem }

.note { overflow-wrap: anywhere }

.line { margin-bottom: 0.2rem; font: 700 1.2rem / 1.35 var(--letters); overflow-wrap: anywhere }

dl {
  display: grid;
  grid-template-columns: 2.6rem minmax(0, 1fr);
  align-items: baseline;
  gap: 0.5rem;
  margin: 0.7rem 0 0;
  padding-top: 0.7rem;
  border-top: 1px solid var(--line);
  font-size: 0.9rem;
}

dt, dd { margin: 0; overflow-wrap: anywhere }

.fee { font-weight: 700 }

.script { font: italic 1.05rem / 1.35 var(--font-heading) }

footer { display: flex; flex-wrap: wrap; gap: 0.4rem; margin-top: 0.9rem }

footer button { padding-inline: 0.6rem; font-size: 0.85rem }
