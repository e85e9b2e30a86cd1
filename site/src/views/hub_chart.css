header { display: grid; grid-template-columns: 1fr 2fr 1fr; align-items: end }
header > :first-child { text-align: end }
.title { display: grid; line-height: 1.25; text-align: center }
.title b { font: 700 1.9rem/1.1 var(--font-heading) }
.ending { color: var(--muted-foreground) }

.hub > :not(svg) { position: absolute }
.spoke { padding: 0 0.6rem; translate: 0 -50%; line-height: 1.25 }
.spoke b { font-size: 1.05rem }
.spoke small { color: var(--muted-foreground); white-space: nowrap }
.spoke button {
  display: inline-block;
  width: auto;
  max-width: 100%;
  overflow: hidden;
  border-radius: 0;
  text-decoration: underline dotted;
  text-overflow: ellipsis;
  text-underline-offset: 2px;
  white-space: nowrap;
}
.arriving { left: 0; text-align: end }
.leaving { right: 0 }
.nothing { top: 50%; width: 38%; translate: 0 -50%; color: var(--muted-foreground); text-align: center }

@media (max-width: 40rem) {
  .spoke { padding: 0 0.25rem; font-size: 0.75rem }
  .spoke b { font-size: inherit }
}
