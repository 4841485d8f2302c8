.readback { grid-area: readback }

header p { margin: 0; font-size: 0.85rem }

.passages { display: flex; flex-wrap: wrap; gap: 0.6rem 2rem }

h3 { margin: 0 0 0.3rem; font: 600 0.8rem var(--font-sans) }

.words { display: flex; flex-wrap: wrap; gap: 0.5rem 1.5rem }

.word { display: flex; flex-wrap: wrap; gap: 3px; margin: 0; padding: 0; list-style: none }

li {
  position: relative;
  display: flex;
  flex-direction: column;
  align-items: center;
  width: 3.9rem;
  margin: 0;
  padding: 0.3rem 0 0.35rem;
  border-radius: 7px;
  background: var(--tile);
  font-size: 0.75rem;
  line-height: 1.25;
}

li b { font: 700 1.35rem / 1.2 var(--letters) }

li small { color: var(--formatting); font-size: 0.7rem }

.corrected {
  background: var(--correction-wash);
  box-shadow: inset 0 -3px var(--correction);
  color: var(--correction);
}
