.sides { display: flex; justify-content: space-around; gap: 50% }
.hub { margin-block: auto }
.hub > :not(svg) { position: absolute }

.title, .ending { left: 50%; max-width: 44%; padding: 0.4rem 0; text-align: center; pointer-events: none }
.title { translate: -50% -100%; line-height: 1.2 }
.title b { display: block; font: 700 1.6rem/1.1 var(--font-heading) }
.ending { translate: -50% 0; color: var(--muted-foreground); font-size: 0.8125rem }

.spoke { padding: 0 0.6rem; translate: 0 -50%; line-height: 1.25 }
.spoke b { font-size: 1.05rem }
.spoke small { color: var(--muted-foreground); white-space: nowrap }
.spoke button {
  display: inline-block;
  width: auto;
  max-width: 100%;
  overflow: hidden;
  border-radius: 0;
  text-decoration: underline dotted;
  text-overflow: ellipsis;
  text-underline-offset: 2px;
  white-space: nowrap;
}
.arriving { left: 0; text-align: end }
.leaving { right: 0 }
.nothing { top: 50%; width: 38%; translate: 0 -50%; color: var(--muted-foreground); text-align: center }

@media (max-width: 40rem) {
  .spoke { padding: 0 0.25rem; font-size: 0.75rem }
}
