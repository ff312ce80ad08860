.move { display: grid; gap: 0.7rem; max-width: none }
.move h2 { margin: 0 }
.move button { min-height: 2.75rem; padding-inline: 1.25rem }
.hint { margin: 0; color: var(--muted-foreground); font-size: 0.85rem }

.word-field { position: relative; display: grid; grid-template-columns: var(--letter-columns); gap: var(--letter-gap) }

/* The text is at the left and narrow, so a click on the tiles puts the caret at its end. */
.word-field input { position: absolute; inset: 0; width: 100%; height: 100%; padding: 0; opacity: 0; font-size: 16px; letter-spacing: -0.45em }

.slot {
  display: grid;
  place-items: center;
  height: 3.1rem;
  border-radius: 10px;
  background: color-mix(in oklab, var(--yarn) 18%, transparent);
  color: var(--yarn-text);
  font-size: 1.5rem;
  font-weight: 700;
}
.slot.on-top { background: var(--yarn); color: white }
.slot.on-top.blank { color: #fff9 }
.word-field:focus-within .slot.next { outline: 3px solid #f5b921 }
