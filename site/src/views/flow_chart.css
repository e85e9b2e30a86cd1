.scroller { overflow-x: auto; padding-bottom: 0.5rem }
.rounds { position: relative; height: 2rem }
.slot { position: absolute; container-type: inline-size; white-space: nowrap }
.label-slot { translate: 0 calc(-100% - 1px); pointer-events: none }
.rounds [aria-pressed="true"] { background: var(--foreground); color: var(--sheet) }

.carry { fill-opacity: 0.2 }
.spent .stripe { fill-opacity: 0.45 }
.spent .carry { fill-opacity: 0.12 }
path.later { opacity: 0.1 }

.pile-label {
  display: flex;
  gap: 0.3em;
  align-items: center;
  width: fit-content;
  max-width: 100%;
  padding: 0 0.25rem 0 0;
  border-radius: 0.25rem;
  text-shadow: 0 0 2px var(--sheet), 0 0 3px var(--sheet), 0 0 4px var(--sheet), 0 0 5px var(--sheet);
  font-size: 0.8125rem;
  line-height: 1.6;
  white-space: nowrap;
  pointer-events: auto;
  transition: opacity 0.35s;
}
.pile-label.later { opacity: 0.4 }
.pile-label:hover .name { text-decoration: underline }
.pile-label b { font-variant-numeric: tabular-nums }
.name { overflow: hidden; text-overflow: ellipsis }

.outcome {
  display: grid;
  flex: none;
  place-items: center;
  width: 1rem;
  height: 1rem;
  border-radius: 50%;
  background: var(--color);
  color: var(--sheet);
}
.outcome :global(svg) { width: 0.7rem; height: 0.7rem; stroke-width: 4 }

/* In a narrow column, the name goes under the number. */
@container (max-width: 8.75rem) {
  .pile-label { display: grid; grid-template-columns: auto 1fr; row-gap: 0; text-align: start; font-size: 0.75rem; line-height: 1.2 }
  .name { grid-column: 1 / -1 }
  .outcome { width: 0.85rem; height: 0.85rem }
}
@container (max-width: 5rem) {
  .rounds button, .rounds span { padding-inline: 0.3rem; font-size: 0.6875rem; letter-spacing: 0 }
  .name { font-size: 0.6875rem }
  .pile-label { padding: 0 }

  /* The winner's label is at the top of the narrowest column, where there's room for another line. */
  .winner .name { display: -webkit-box; -webkit-box-orient: vertical; -webkit-line-clamp: 2; white-space: normal }
}

/* This lets five rounds fit on a phone without scrolling. */
@media (max-width: 30rem) {
  .scroller { margin-inline: -0.5rem }
  .rounds { height: 2.4rem }
}

@media (prefers-reduced-motion: no-preference) {
  .moving .transfer { animation: pour 0.8s ease-out }
}
