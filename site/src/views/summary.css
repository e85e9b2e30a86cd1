.summary { display: flex; flex-wrap: wrap; gap: 1.25rem 3rem; align-items: end }
.summary > :global(*) { flex: 1 1 30rem; min-width: 0 }
h1 { margin: 0.15rem 0 0.5rem; }
.explanation { max-width: 44rem; color: var(--muted-foreground); line-height: 1.55 }
.summary :global(.totals) { margin-top: 0.5rem }

.bar { position: relative; display: flex; gap: 1px; height: 2rem; margin: 1.6rem 0 0.6rem }
.bar > span { flex-basis: 0; min-width: 2px; background: var(--color) }
.majority {
  position: absolute;
  inset: -1.25rem auto -0.25rem 0;
  padding-right: 0.4rem;
  border-right: 2px solid var(--foreground);
  font-size: 0.75rem;
  text-align: right;
  pointer-events: none;
}

.terms { display: flex; flex-wrap: wrap; gap: 0.5rem 0.25rem; margin: 0; padding: 0; list-style: none }
.terms li { flex: 1 1 5.5rem; border-left: 3px solid var(--color) }
.terms button { display: block; width: 100%; padding: 0 0 0 0.5rem; border-radius: 0; text-align: start }
.terms button:hover { background: color-mix(in srgb, var(--color) 14%, transparent) }
.terms b { display: block; font-size: 1.125rem; line-height: 1.25 }
.terms small { display: block; contain: inline-size; overflow: hidden; text-overflow: ellipsis; white-space: nowrap; color: var(--muted-foreground) }
