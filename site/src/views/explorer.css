.stage { display: grid; grid-template-columns: minmax(0, 1fr) 20.5rem; margin-top: 1.5rem }
.drawing { padding: 1rem 0.5rem 1rem 1.25rem }
.panel {
  display: flex;
  flex-direction: column;
  gap: 0.75rem;
  padding: 1rem 1.25rem;
  border-left: 1px solid var(--border);
}
.panel :global(h2) { font-size: 1.35rem; line-height: 1.2 }
.panel :global(h3) { margin: 0.5rem 0 -0.5rem }
.panel :global(.story) { margin-top: 0.35rem; color: var(--muted-foreground); line-height: 1.5 }

@media (max-width: 60rem) {
  .stage { grid-template-columns: minmax(0, 1fr) }
  .drawing { padding: 1rem 0.75rem 0.5rem }
  .panel { border-top: 1px solid var(--border); border-left: 0 }
}
