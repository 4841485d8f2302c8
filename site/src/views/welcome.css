.introduction { grid-area: guide; padding: 1.4rem 1.5rem }

.introduction h2 { font: italic 700 1.9rem / 1.15 var(--font-heading) }

.introduction p { margin: 0.8rem 0 1.1rem; color: var(--muted-foreground) }

dl { display: grid; grid-template-columns: 1fr; gap: 0.6rem; margin: 0 }

dl div { display: block; padding: 0.7rem 0.9rem; border-radius: 10px; background: var(--wash) }

dt { color: var(--ink); font-size: 1rem; font-weight: 700 }

dd { margin: 0.1rem 0 0; font-size: 0.9rem }

.samples { grid-area: lineups }

ul {
  display: grid;
  grid-template-columns: repeat(auto-fill, minmax(min(17rem, 100%), 1fr));
  gap: 0.6rem;
  margin: 0;
  padding: 0;
  list-style: none;
}

li { margin: 0 }

button {
  display: grid;
  justify-content: stretch;
  gap: 0.1rem;
  width: 100%;
  height: 100%;
  padding: 0.65rem 0.9rem;
  border: 1px solid var(--line);
  border-radius: 10px;
  text-align: start;
}

button:hover { border-color: var(--primary); background: var(--tile) }

q { margin-bottom: 0.15rem; font: italic 1.15rem var(--font-heading) }

.booked, .printed { font: 0.8rem / 1.4 var(--letters); overflow-wrap: anywhere }

.booked { color: light-dark(#1d4e89, #9cc3f5) }

.printed { color: light-dark(var(--burgundy), #f0aab9) }
