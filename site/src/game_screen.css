.game { display: grid; gap: 1rem 3rem; grid-template-columns: minmax(0, 1fr) }
.picture { width: 100%; max-width: 19rem; margin-inline: auto }
.play { align-content: start }
.racks { display: grid; gap: 0.75rem; grid-template-columns: repeat(2, minmax(0, 1fr)) }

@media (min-width: 56rem) {
  .game { grid-template: auto 1fr / minmax(0, 5fr) minmax(0, 6fr) }
  .picture { grid-area: 1 / 1 / 3; max-width: max(22rem, 66dvh); align-self: start; position: sticky; top: 5rem }
}

.scores { display: grid; gap: 0.75rem; grid-template-columns: repeat(2, minmax(0, 1fr)) }
.summary { display: flex; grid-column: 1 / -1; gap: 0.75rem; align-items: center; justify-content: space-between; max-width: none; margin: 0 }
.whose-turn { font-size: 1.1rem; overflow-wrap: anywhere }
.kind { flex: none }
.score { display: flex; gap: 0.6rem; align-items: center; padding: 0.5rem; border: 2px dashed transparent; border-radius: var(--radius) }
.score.to-move { border-color: var(--yarn-text) }
.score > div { display: grid; min-width: 0 }
.score strong { overflow: hidden; text-overflow: ellipsis; white-space: nowrap }
.score small { color: var(--muted-foreground) }

/* A ball of the side's yarn. */
.points {
  display: grid;
  flex: none;
  place-items: center;
  width: 3rem;
  height: 3rem;
  border-radius: 50%;
  background: repeating-linear-gradient(125deg, #0000 0 5px, #0002 5px 7px), var(--yarn);
  color: white;
  font-size: 1.4rem;
  font-weight: 700;
}
