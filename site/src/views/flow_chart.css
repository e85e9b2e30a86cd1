.scroller { overflow-x: auto; padding-bottom: 0.5rem }
.rounds { position: relative; height: 2rem }
.rounds > div { position: absolute; white-space: nowrap }
.rounds [aria-pressed="true"] { background: var(--foreground); color: var(--sheet) }

.carry { fill-opacity: 0.2 }
.spent .stripe { fill-opacity: 0.45 }
.spent .carry { fill-opacity: 0.12 }
path.later { opacity: 0.1 }

.pile-label {
  position: absolute;
  display: flex;
  gap: 0.3em;
  align-items: center;
  width: auto;
  padding: 0 0.25rem 0 0;
  translate: 0 calc(-100% - 1px);
  border-radius: 0.25rem;
  background: color-mix(in srgb, var(--sheet) 78%, transparent);
  font-size: 0.8125rem;
  line-height: 1.6;
  white-space: nowrap;
  transition: opacity 0.35s;
}
.pile-label.later { opacity: 0.4 }
.pile-label:hover .name { text-decoration: underline }
.pile-label b { font-variant-numeric: tabular-nums }
.name { overflow: hidden; text-overflow: ellipsis }

.mark {
  display: grid;
  flex: none;
  place-items: center;
  width: 1rem;
  height: 1rem;
  border-radius: 50%;
  background: var(--color);
  color: var(--sheet);
}
.mark :global(svg) { width: 0.7rem; height: 0.7rem; stroke-width: 4 }

@media (prefers-reduced-motion: no-preference) {
  .moving .transfer { animation: pour 0.8s ease-out }
}
