@import "stet/look";

@palette { color: #1d4e89; gray: warm }

:root {
  --radius: 10px;
  --font-heading: "Iowan Old Style", "Palatino Linotype", Palatino, Georgia, "Liberation Serif", serif;
  --letters: ui-monospace, "SF Mono", Menlo, Consolas, "DejaVu Sans Mono", monospace;

  --paper: light-dark(#f3efe7, #161412);
  --sheet: light-dark(#fffdf9, #211e1b);
  --tile: light-dark(#f0ece3, #322e29);
  --line: light-dark(#ddd6c8, #453f38);
  --navy: #16304f;
  --burgundy: #6d1f31;

  /* One color for each of the three verdicts, and a wash of it to put behind text. */
  --formatting: light-dark(#0b6659, #6fd6c3);
  --formatting-wash: light-dark(#d9f0e9, #173a36);
  --correction: light-dark(#8a4b00, #ffc670);
  --correction-wash: light-dark(#ffe7b8, #4a3410);
  --stranger: light-dark(#a8231c, #ff9d94);
  --stranger-wash: light-dark(#fbe0dc, #4b201d);
}

[data-verdict=formatting] { --ink: var(--formatting); --wash: var(--formatting-wash) }

[data-verdict=correction] { --ink: var(--correction); --wash: var(--correction-wash) }

[data-verdict=stranger] { --ink: var(--stranger); --wash: var(--stranger-wash) }

html, body { background: var(--paper) }

.top {
  display: flex;
  flex-wrap: wrap;
  align-items: center;
  gap: 0.5rem;
  padding: 0.7rem max(1.25rem, 50vw - 40rem);
  background: var(--navy);
  color: #fff;
}

.top h1 {
  display: flex;
  align-items: center;
  gap: 0.6rem;
  margin: 0 auto 0 0;
  color: inherit;
  font-size: 1.35rem;
}

.top h1 svg { color: #ffc670 }

.top button { border-color: #fff4; background: none; color: inherit }

.top button:hover { background: #fff2 }

.top button:focus-visible { outline-color: #fff }

.top .new-call { border-color: transparent; background: #ffc670; color: var(--navy) }

.top .new-call:hover { background: #ffd89a }

.desk > main {
  outline: none;
  scroll-margin-top: 10rem;
  display: grid;
  grid-template-columns: minmax(0, 1fr);
  gap: 1rem;
  max-width: 82.5rem;
  margin: 0 auto;
  padding: 1.25rem;
}

.desk [role=tabpanel] { margin: 0; padding: 0 }

.interview {
  display: grid;
  grid-template:
    "documents guide" auto
    "lineups guide" auto
    "readback guide" 1fr / minmax(0, 1fr) 26rem;
  align-items: start;
  gap: 1rem;
}

.interview:has(> .prompt) { row-gap: 0 }

.prompt { margin: 0; color: var(--muted-foreground) }

.panel {
  min-width: 0;
  padding: 1rem 1.25rem;
  border: 1px solid var(--line);
  border-radius: 14px;
  background: var(--sheet);
}

.panel > header {
  display: flex;
  flex-wrap: wrap;
  align-items: center;
  justify-content: space-between;
  gap: 0.25rem 1rem;
  margin-bottom: 0.75rem;
}

.panel h2 { margin: 0; font-size: 1.25rem }

.lineups, .guide { display: grid; gap: 1rem; min-width: 0 }

.lineups { grid-area: lineups }

.guide { grid-area: guide }

.toast { overflow-wrap: anywhere }

.toast button { flex: none }

/* In their usual corner, toasts would cover the outcome. */
@media (min-width: 64rem) {
  .toasts { --toasts-inset: auto auto 1rem 1rem }
}

@media (max-width: 64rem) {
  .desk > main { padding: 0.75rem }
  .interview { grid-template: "documents" "lineups" "guide" "readback" / minmax(0, 1fr) }
  .prompt { margin-top: 1rem }
  .panel { padding: 0.9rem }
}

@media (max-width: 36rem) {
  .top { flex-wrap: nowrap; gap: 0.25rem; padding-inline: 0.75rem }
  .top h1 { font-size: 1.05rem; line-height: 1.1 }
  .top button { flex: none; padding-inline: 0.6rem }
}
