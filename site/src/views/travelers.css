.travelers { padding-block: 0.75rem }

.travelers > header { margin-bottom: 0.5rem }

.changes { display: flex; flex-wrap: wrap; gap: 0.4rem }

.changes button { padding-inline: 0.6rem; font-size: 0.85rem }

.travelers :global([role=tablist]) {
  display: grid;
  grid-template-columns: repeat(auto-fill, minmax(min(15rem, 100%), 1fr));
  gap: 0.35rem;
  margin: 0;
  overflow: visible;
  border: 0;
  box-shadow: none;
}

.travelers :global([role=tab]) {
  display: block;
  height: auto;
  margin: 0;
  padding: 0.35rem 0.6rem;
  border: 1px solid var(--line);
  border-radius: 10px;
  color: var(--foreground);
  text-align: start;
  white-space: normal;
}

.travelers :global([role=tab][aria-selected=true]) {
  border-color: var(--primary);
  background: color-mix(in srgb, var(--primary) 10%, var(--sheet));
  box-shadow: inset 3px 0 var(--primary);
}

.entry { display: grid; grid-template-columns: auto minmax(0, 1fr); align-items: center; gap: 0 0.6rem }

.place {
  grid-row: span 2;
  width: 1.7rem;
  border-radius: 50%;
  background: var(--wash, var(--tile));
  color: var(--ink, inherit);
  font-weight: 700;
  line-height: 1.7rem;
  text-align: center;
}

.who { font: 600 0.85rem / 1.4 var(--letters); overflow-wrap: anywhere }

.standing { color: var(--ink, var(--muted-foreground)); font-size: 0.8rem; font-weight: 400; line-height: 1.3 }

.waiting .standing { color: var(--primary); font-weight: 700 }
