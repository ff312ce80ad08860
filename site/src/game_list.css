.cards { display: grid; gap: 0.75rem; grid-template-columns: repeat(auto-fill, minmax(min(19rem, 100%), 1fr)) }
.game-card { display: flex; gap: 1rem; align-items: center; padding: 0.75rem 1rem 0.75rem 0.75rem; color: inherit; text-decoration: none }
.game-card:hover { border-color: var(--primary) }
.game-card > div { display: grid; flex: 1; min-width: 0 }
.game-card strong { overflow: hidden; font-size: 1.05rem; text-overflow: ellipsis; white-space: nowrap }

svg { flex: none; width: 4.75rem; height: 4.75rem; padding: 0.4rem; border-radius: 10px; background: #ecdfc3 }
.across, .down { fill: var(--yarn) }
