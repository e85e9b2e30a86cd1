.figures { display: grid; grid-template-columns: minmax(0, 1fr); gap: 0.5rem; margin-top: 1.5rem; padding: 1rem 1.25rem }
.name { display: inline-flex; gap: 0.5rem; align-items: center }
small { margin-right: 0.3rem; color: var(--muted-foreground) }
.total { font-weight: 700 }
.reason { padding-inline-start: 1.9rem; font-style: italic; font-weight: 400 }
.figures :global(tr):has(.reason) :is(.reason, .size) { color: var(--muted-foreground) }
