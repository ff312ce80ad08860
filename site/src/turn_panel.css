.turn { --gap: 0.7rem; overflow-wrap: anywhere }
.news { padding-bottom: 0.7rem; border-bottom: 2px dashed var(--border); color: var(--muted-foreground) }
