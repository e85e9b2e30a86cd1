header { display: flex; flex-wrap: wrap; gap: 0.5rem 2rem; align-items: end; justify-content: space-between }
h1 { margin: 0.15rem 0 0 }
.panes { display: grid; grid-template-columns: 18rem 20rem minmax(0, 1fr); gap: 1rem; align-items: start; margin-top: 1.25rem }
.setup { display: grid; grid-template-columns: minmax(0, 1fr); gap: 1rem }
.panes :global(.pane) { display: grid; grid-template-columns: minmax(0, 1fr); gap: 0.85rem; padding: 1rem 1.1rem }

@media (max-width: 75rem) {
  .panes { grid-template-columns: repeat(2, minmax(0, 1fr)) }
  .panes > :global(:nth-child(3)) { grid-column: 1 / -1 }
}
@media (max-width: 40rem) {
  .panes { grid-template-columns: minmax(0, 1fr) }
}
