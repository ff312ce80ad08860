.rack { display: grid; gap: 2px; align-content: start; min-width: 0 }
h2 { margin: 0; font-size: 1.05rem; color: var(--yarn-text); overflow: hidden; text-overflow: ellipsis; white-space: nowrap }
.prompt { min-height: 1.4rem; color: var(--muted-foreground) }

.lane {
  display: grid;
  grid-template-columns: 1rem repeat(5, minmax(0, 2.1rem)) 2.6rem;
  gap: 3px;
  align-items: center;
  justify-content: start;
  padding: 3px 6px;
  border-radius: 10px;
  opacity: 1;
}
.lane:disabled { cursor: default }
.lane:enabled:hover { background: #f5b92122 }
.lane[aria-pressed=true] { background: #f5b92122; box-shadow: 0 0 0 2px #f5b921 }
.lane-number { color: var(--yarn-text); font-size: 0.85rem; font-weight: 700 }

.tile {
  display: grid;
  place-items: center;
  height: 2.1rem;
  border-radius: 7px;
  background: color-mix(in oklab, var(--yarn) 18%, transparent);
  color: var(--yarn-text);
  font-size: 1rem;
  font-weight: 700;
}
.tile.showing { background: var(--yarn); color: white }
.tile.unwoven { background: none; border: 1.5px dashed color-mix(in oklab, var(--yarn-text) 35%, transparent) }

.beside { display: grid; justify-items: end; line-height: 1.1 }
.mark { width: 1rem; height: 1rem; color: var(--foreground) }
.worth { color: var(--muted-foreground); font-size: 0.8rem; text-align: end; white-space: nowrap }
.worth.paid { color: light-dark(#22703a, #7fd39a); font-size: 0.95rem; font-weight: 700 }

.legend { --yarn: #77706a; display: flex; flex-wrap: wrap; gap: 0.25rem 1.25rem; margin: 0; color: var(--muted-foreground); font-size: 0.8rem }
.legend > span { display: flex; gap: 0.4rem; align-items: center }
.legend .tile { width: 0.9rem; height: 0.9rem; border-radius: 4px }

@media (max-width: 34rem) {
  .lane { grid-template-columns: 0.6rem repeat(5, minmax(0, 1fr)) 1.8rem; gap: 2px; padding: 3px }
  .tile { height: 1.9rem; border-radius: 5px; font-size: 0.85rem }
  .worth, .worth.paid { font-size: 0.7rem }
}
