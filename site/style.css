@import "stet/look";

/* The page itself is ink on paper, which leaves color to mean a candidate. */
@palette { color: #27406b; gray: warm; buttons: ink }

:root {
  --font-heading: "Iowan Old Style", "Palatino Linotype", Charter, Georgia, "Liberation Serif", serif;
  --paper: light-dark(#f7f4ee, #161513);
  --sheet: light-dark(#fffefb, #201e1b);
}

html, body { background: var(--paper) }
h1, h2, h3, p { overflow-wrap: anywhere }
.page { max-width: 84rem; margin: 0 auto; padding: 0 clamp(1rem, 3vw, 2rem) 4rem }
h1 { font-size: clamp(1.7rem, 2.75vw, 2.4rem); line-height: 1.1 }
h2 { margin: 0; font-family: var(--font-heading); font-size: 1.3rem }
dialog.confirm h2 { margin-bottom: 1rem }

/* A message can name any number of columns, and its button has to stay within reach. */
.toast > span { max-height: 60dvh; overflow-y: auto; overflow-wrap: anywhere }

.sheet { border: 1px solid var(--border); border-radius: 0.75rem; background: var(--sheet) }
.sheet :is(tr, th) { --row-background: var(--sheet); background: var(--sheet) }

.eyebrow {
  color: var(--muted-foreground);
  font: 600 0.75rem/1.4 var(--font-sans);
  letter-spacing: 0.07em;
  text-transform: uppercase;
}

.dot { flex: none; width: 0.65rem; height: 0.65rem; border-radius: 50%; background: var(--color) }

.color-0 { --color: light-dark(#3569b3, #5f93dc) }
.color-1 { --color: light-dark(#e2622a, #f07f48) }
.color-2 { --color: light-dark(#14998a, #2fb9a8) }
.color-3 { --color: light-dark(#8759c4, #a884e0) }
.color-4 { --color: light-dark(#dca40f, #e8bb3a) }
.color-5 { --color: light-dark(#dc5a97, #ea7fb1) }
.color-6 { --color: light-dark(#67a032, #8bc155) }
.color-7 { --color: light-dark(#3cb0dd, #6ccbf0) }
.color-8 { --color: light-dark(#8f6444, #b88c69) }
.color-9 { --color: light-dark(#ad2838, #dc5564) }
.color-10 { --color: light-dark(#98928a, #837d75) }

/* Both drawings are a stretched picture of bundles, with labels laid over it. */
.plot { position: relative }
.plot > svg { display: block; width: 100%; height: 100%; overflow: visible }
.plot > svg:has(.strand:is(:hover, :focus-visible)) .strand:not(:hover, :focus-visible) { opacity: 0.4 }

.strand { outline: none; cursor: pointer; transition: opacity 0.2s }
.strand path { fill: var(--color); vector-effect: non-scaling-stroke; transition: opacity 0.35s, fill-opacity 0.15s }
.plot .strand:is(:hover, :focus-visible) :is(.carry, .transfer) { fill-opacity: 0.85 }
.plot .strand:focus-visible path { stroke: var(--foreground); stroke-width: 1.5px; opacity: 1 }

/* The unseen stroke makes a thin transfer easier to hit. */
.strand .transfer { fill-opacity: 0.68; stroke: transparent; stroke-width: 6px }

@media (prefers-reduced-motion: no-preference) {
  .plot > svg { animation: pour 0.8s ease-out }
}
@keyframes pour {
  from { clip-path: inset(0 100% 0 0) }
  to { clip-path: inset(0) }
}
