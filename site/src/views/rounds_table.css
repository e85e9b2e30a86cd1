.figures { display: grid; grid-template-columns: minmax(0, 1fr); gap: 0.5rem; margin-top: 1.5rem; padding: 1rem 1.25rem }
.name { display: inline-flex; gap: 0.5rem; align-items: center }
small { margin-right: 0.3rem; color: var(--muted-foreground) }
.total { font-weight: 700 }
