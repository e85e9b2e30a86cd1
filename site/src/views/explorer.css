.stage { display: grid; grid-template-columns: minmax(0, 1fr) 20.5rem; margin-top: 1.5rem }
.toolbar {
  display: flex;
  flex-wrap: wrap;
  grid-column: 1 / -1;
  gap: 0.35rem;
  align-items: center;
  padding: 0.6rem 1.25rem;
  border-bottom: 1px solid var(--border);
  outline: none;
}
.drawing { display: flex; flex-direction: column; padding: 0.6rem 1.25rem 0.75rem }
.hint { margin: 0 0 0.6rem; color: var(--muted-foreground); font-size: 0.8125rem }
.panel {
  display: flex;
  flex-direction: column;
  gap: 0.75rem;
  padding: 1rem 1.25rem;
  border-left: 1px solid var(--border);
}
.panel :global(h2) { font-size: 1.45rem; line-height: 1.2 }
.panel :global(h3) { margin: 0.5rem 0 -0.5rem }
.panel :global(.story) { margin-top: 0.35rem; color: var(--muted-foreground); line-height: 1.5 }

@media (max-width: 60rem) {
  .stage { grid-template-columns: minmax(0, 1fr) }
  .toolbar, .drawing, .panel { padding-inline: 0.75rem }
  .panel { border-top: 1px solid var(--border); border-left: 0 }
}
