.questions { display: grid; gap: 0.15rem; margin: 0 -0.6rem -0.4rem; padding: 0; list-style: none }

.questions li { margin: 0; padding: 0.45rem 0.6rem 0.6rem; border-radius: 10px }

.questions li[aria-current] {
  background: color-mix(in srgb, var(--primary) 10%, var(--sheet));
  box-shadow: inset 3px 0 var(--primary);
}

fieldset { min-width: 0; margin: 0; padding: 0; border: 0 }

legend { margin: 0 0 0.4rem; padding: 0; font-size: 0.875rem; font-weight: 600; overflow-wrap: anywhere }

.why { margin: 0; font-size: 0.875rem }

.choices { display: grid; grid-template-columns: 1fr 1fr; gap: 0.35rem }

.choices button {
  height: auto;
  padding-inline: 0.4rem;
  border: 1px solid var(--input);
  background: var(--sheet);
  font-size: 0.85rem;
  white-space: normal;
}

.choices button:hover { background: var(--tile) }

.choices button:last-child:nth-child(odd) { grid-column: 1 / -1 }

.choices button[aria-pressed=true] {
  border-color: var(--primary);
  background: var(--primary);
  color: var(--primary-foreground);
}
