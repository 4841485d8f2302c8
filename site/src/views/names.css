.documents {
  grid-area: documents;
  display: grid;
  grid-template-columns: repeat(auto-fit, minmax(min(20rem, 100%), 1fr));
  gap: 1rem;
}

.document {
  overflow: hidden;
  border: 1px solid var(--line);
  border-radius: 14px;
  background: var(--sheet);
}

.document h2 {
  display: flex;
  align-items: center;
  gap: 0.5rem;
  margin: 0;
  padding: 0.55rem 1rem;
  font: 600 0.8rem var(--font-sans);
  letter-spacing: 0.12em;
  text-transform: uppercase;
}

.ticket h2 {
  color: #fff;
  /* The stripes at the end are a boarding pass's bar code. */
  background:
    repeating-linear-gradient(90deg, #fff9 0 2px, #0000 2px 4px, #fff9 4px 5px, #0000 5px 8px, #fff9 8px 11px, #0000 11px 13px)
      right 1rem center / 4.9rem 1rem no-repeat,
    #1d4e89;
}

.passport h2 { color: #f5dca6; background: var(--burgundy) }

.document .name-fields { padding: 0.8rem 1rem }

.name-fields { display: grid; gap: 0.45rem }

.name-fields label {
  display: flex;
  justify-content: space-between;
  align-items: center;
  font-size: 0.8rem;
}

.name-fields input { flex: 0 0 calc(100% - 5.6rem); min-width: 0; font: 1rem var(--letters) }

.name-fields input[readonly] { background: var(--tile) }

.locked { display: flex; gap: 0.5rem; margin: 0; padding: 0 1rem 0.8rem; font-size: 0.8rem }

.locked svg { flex: none; margin-top: 0.15rem }

.hint { margin: 0; overflow-wrap: anywhere; font-size: 0.8rem }

.hint:not(.danger) { color: var(--muted-foreground) }
