.ranking { display: flex; flex-wrap: wrap; gap: 0.25rem 0.9rem; margin: 0; padding: 0; list-style: none }
li {
  position: relative;
  padding: 0.05rem 0.45rem;
  border: 1px solid transparent;
  border-radius: 0.3rem;
  background: color-mix(in srgb, var(--color) 16%, transparent);
  font-size: 0.8125rem;
}
li:not(:last-child)::after {
  content: "›" / "";
  position: absolute;
  right: -0.65rem;
  color: var(--muted-foreground);
}
.final { border-color: var(--color); font-weight: 600 }
.skipped, .passed_over, .unused, .would_stop, .cut_off, .ran-out, .spoiled { background: none; color: var(--muted-foreground) }
.skipped, .passed_over { border: 1px dashed var(--color) }
.stopped { border-inline-end: 3px solid var(--foreground); border-start-end-radius: 0; border-end-end-radius: 0 }
.cut_off { text-decoration: line-through }
.unused, .would_stop, .cut_off, .ran-out, .spoiled { padding-inline: 0 }
.ran-out, .spoiled, small { font-style: italic }

.key { display: grid; grid-template-columns: auto 1fr; gap: 0.4rem 1rem; align-items: center; margin: 0 }
.key :is(dt, dd) { margin: 0; color: inherit; font-weight: 400 }
