.finishes, .marked { display: grid; gap: 0.5rem; margin: 0.4rem 0 0; padding: 0; list-style: none }
li { display: flex; gap: 0.5rem; align-items: baseline }
b { flex: none; min-width: 2.5rem; font-variant-numeric: tabular-nums; text-align: end }
small { margin-left: auto; color: var(--muted-foreground) }
.marked { max-height: 26rem; overflow-y: auto }
.marked li { justify-content: space-between; padding-top: 0.5rem; border-top: 1px solid var(--border) }
