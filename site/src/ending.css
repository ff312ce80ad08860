.ending { overflow-wrap: anywhere }
.ending h2 { font-family: var(--font-heading); font-size: 1.8rem }
