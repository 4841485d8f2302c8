h2, p { margin: 0 }

p { font-size: 0.85rem }

textarea { min-height: 6rem; max-height: 40vh; font: 1rem var(--letters) }
