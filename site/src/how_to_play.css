.masthead { text-align: center }
.masthead h1 { font-size: clamp(2rem, 6vw, 3.25rem) }
.masthead p { max-width: none; font-size: 1.1rem }

.steps { display: grid; gap: 1.25rem 2rem; grid-template-columns: repeat(auto-fit, minmax(min(19rem, 100%), 1fr)) }
.steps > div { display: block; padding-inline-start: 1rem; border-inline-start: 3px dashed #d9a441 }
dt { color: var(--foreground); font-size: 1rem; font-weight: 700 }
dd { margin: 0.2rem 0 0; color: var(--muted-foreground) }

.example { display: grid; gap: 4px }
