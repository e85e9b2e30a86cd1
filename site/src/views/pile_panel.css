.history { display: grid; gap: 0.7rem; margin: 0.4rem 0 0; padding: 0; list-style: none }
li { display: grid; grid-template-columns: 1fr auto; gap: 0.2rem }
b { font-variant-numeric: tabular-nums }
small { color: var(--muted-foreground) }
.track { position: relative; grid-column: 1 / -1; height: 7px; background: var(--muted) }
.fill { height: 100%; background: var(--color) }
.goal { position: absolute; top: -2px; bottom: -2px; width: 2px; translate: -100%; background: var(--foreground) }
