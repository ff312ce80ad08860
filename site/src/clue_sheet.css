.clue-sheet, ol { display: grid; gap: 4px }
ol, li, h2 { margin: 0; padding: 0; list-style: none }
.key { margin: 0 0 0.2rem; color: var(--muted-foreground); font-size: 0.85rem }

.line { display: grid; grid-template-columns: var(--letter-columns) auto; gap: var(--letter-gap); align-items: center; justify-content: start }
.line strong { padding-inline-start: 0.4rem; white-space: nowrap }

.cell { display: grid; place-items: center; height: 2rem; border-radius: 7px; color: var(--yarn-text); font-size: 1.1rem; font-weight: 700 }
.target .cell { background: color-mix(in oklab, var(--yarn) 18%, transparent) }
.target .cell.showing { background: var(--yarn); color: white }

/* A box, and not a color, says that a place was counted. */
.miss .cell { color: var(--muted-foreground); font-size: 0.85rem; font-weight: 400 }
.miss .cell.counted { border: 2px solid; color: var(--foreground); font-size: 1.1rem; font-weight: 700 }
