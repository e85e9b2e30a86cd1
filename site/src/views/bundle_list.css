.bundles { display: grid; margin: 0 -0.5rem; padding: 0; list-style: none }
.bundle {
  display: grid;
  grid-template-columns: minmax(0, 1fr) auto;
  gap: 0.15rem 0.75rem;
  width: 100%;
  padding: 0.4rem 0.5rem;
  border-radius: var(--radius);
  text-align: start;
}
.bundle b { font-variant-numeric: tabular-nums }
.meter { grid-column: 1 / -1; min-width: 2px; height: 5px; border-radius: 3px; background: var(--color) }
small { grid-column: 1 / -1; color: var(--muted-foreground) }
.bundle:hover { background: color-mix(in srgb, var(--color) 12%, transparent) }
