.meter { display: flex; align-items: center; gap: 0.5rem; margin: 0; font-size: 0.9rem }

.pips { display: flex; gap: 3px }

.pips i { width: 1.3rem; height: 0.55rem; border-radius: 1rem; background: var(--line) }

.pips .used { background: #e09a22 }

.over .used { background: var(--stranger) }

.over strong { color: var(--stranger) }

.fields { display: flex; flex-wrap: wrap; gap: 0.25rem 2rem; margin-bottom: 0.25rem }

.field { min-width: 0; margin: 0 }

figcaption {
  display: flex;
  flex-wrap: wrap;
  gap: 0 0.75rem;
  margin: 0 0 0.3rem;
  color: var(--foreground);
  font-size: 0.8rem;
  font-weight: 600;
}

.crossed { display: inline-flex; align-items: center; gap: 0.3rem; color: var(--formatting) }

.tiles { --size: 2.1rem; display: flex; align-items: start }

.legend {
  display: grid;
  flex: 0 0 4.2rem;
  gap: 2px;
  color: var(--muted-foreground);
  font-size: 0.75rem;
  line-height: var(--size);
}

.letters { display: flex; flex-wrap: wrap; gap: 0 2px; min-width: 0 }

.column {
  display: grid;
  grid-template-rows: auto auto 1rem;
  gap: 2px;
  max-width: 100%;
  text-align: center;
}

.column span {
  min-width: calc(var(--size) * 0.86);
  min-height: var(--size);
  padding: 0 0.3rem;
  border-radius: 5px;
  background: var(--wash, var(--tile));
  color: var(--ink, inherit);
  font: 600 calc(var(--size) * 0.55) / var(--size) var(--letters);
  overflow-wrap: anywhere;
}

.column span:empty { border: 1.5px dashed var(--ink); background: none; opacity: 0.55 }

.column small { color: var(--ink); font-size: 0.7rem; line-height: 1 }

.column:not([data-mark=same]) { --ink: var(--formatting); --wash: var(--formatting-wash) }

.column.column[data-mark=changed] { --ink: var(--correction); --wash: var(--correction-wash) }

/* A bar marks a counted letter for someone who can't tell the colors apart. */
[data-mark=changed]::after { content: ""; height: 3px; border-radius: 2px; background: var(--ink) }

[data-mark=spacing] span { min-width: 1.1rem; padding: 0 }

[data-mark=gap] { width: 0.6rem; visibility: hidden; overflow: hidden }

.findings {
  display: grid;
  grid-template-columns: repeat(auto-fill, minmax(min(21rem, 100%), 1fr));
  gap: 0.3rem 1rem;
  margin: 0;
  padding: 0.75rem 0 0;
  border-top: 1px solid var(--line);
  font-size: 0.875rem;
  list-style: none;
}

.findings li { position: relative; margin: 0; padding-left: 1.4rem; overflow-wrap: anywhere }

.findings :global(svg) { position: absolute; top: 0.2em; left: 0 }

.findings b { margin-right: 0.2rem }

.findings span { color: var(--foreground) }

.formatting { color: var(--formatting) }

.spelling { color: var(--correction) }

@media (max-width: 36rem) {
  .tiles { --size: 1.7rem }
  .column span { padding: 0 0.2rem }
  .legend { flex-basis: 3.5rem }
}
