.ranking { display: flex; flex-wrap: wrap; gap: 0.25rem 0.9rem; margin: 0; padding: 0; list-style: none }
li {
  position: relative;
  padding: 0.05rem 0.45rem;
  border: 1px solid transparent;
  border-radius: 0.3rem;
  background: color-mix(in srgb, var(--color) 16%, transparent);
  font-size: 0.8125rem;
}
li:not(:last-child)::after {
  content: "›" / "";
  position: absolute;
  right: -0.65rem;
  color: var(--muted-foreground);
}
.final { border-color: var(--color); font-weight: 600 }
.skipped, .unused, .ran-out { background: none; color: var(--muted-foreground) }
.skipped { border: 1px dashed var(--color) }
.unused, .ran-out { padding-inline: 0 }
.ran-out, small { font-style: italic }

.key { display: grid; grid-template-columns: auto 1fr; gap: 0.4rem 1rem; align-items: center; margin: 0 }
.key :is(dt, dd) { margin: 0; color: inherit; font-weight: 400 }
