.scroller { overflow-x: auto; padding-bottom: 0.5rem }
.rounds { position: relative; height: 2rem }
.rounds > div { position: absolute; white-space: nowrap }
.rounds [aria-pressed="true"] { background: var(--foreground); color: var(--sheet) }
.plot { position: relative }
svg { display: block; width: 100%; height: 100%; overflow: visible }

.strand { outline: none; cursor: pointer; transition: opacity 0.2s }
svg:has(.strand:is(:hover, :focus-visible)) .strand:not(:hover, :focus-visible) { opacity: 0.4 }
.strand:is(:hover, :focus-visible) :is(.carry, .transfer) { fill-opacity: 0.85 }
.strand:focus-visible path { stroke: var(--foreground); stroke-width: 1.5px; opacity: 1 }

/* The unseen stroke makes a thin transfer easier to hit. */
.transfer { stroke: transparent; stroke-width: 6px }
path { vector-effect: non-scaling-stroke; fill: var(--color); transition: opacity 0.35s, fill-opacity 0.15s }
.carry { fill-opacity: 0.2 }
.transfer { fill-opacity: 0.72 }
.spent .stripe { fill-opacity: 0.45 }
.spent .carry { fill-opacity: 0.12 }
path.later { opacity: 0.1 }
.pile-label.later { opacity: 0.4 }

.pile-label {
  position: absolute;
  display: flex;
  gap: 0.35em;
  padding: 0 0.4rem 1px 0;
  translate: 0 -100%;
  font-size: 0.8125rem;
  line-height: 1.5;
  white-space: nowrap;
  transition: opacity 0.35s;
}
.pile-label b { font-variant-numeric: tabular-nums }
.pile-label span { overflow: hidden; text-overflow: ellipsis }

@media (prefers-reduced-motion: no-preference) {
  svg, .moving .transfer { animation: pour 0.8s ease-out }
}
@keyframes pour {
  from { clip-path: inset(0 100% 0 0) }
  to { clip-path: inset(0) }
}
