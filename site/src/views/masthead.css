.masthead {
  display: flex;
  flex-wrap: wrap;
  gap: 0.5rem 2rem;
  align-items: center;
  margin-bottom: 1.25rem;
  padding: 0.5rem 0;
  border-bottom: 1px solid var(--border);
}
.name { display: flex; gap: 0.5rem; align-items: center; font: 700 1.15rem var(--font-heading) }
.name :global(svg) { rotate: 90deg }
.tools { display: flex; gap: 0.25rem; margin-left: auto }
.screens { align-self: end; margin-bottom: calc(-0.5rem - 1px) }

@media (max-width: 46rem) {
  .masthead { column-gap: 0.25rem }
  .name { font-size: 1rem }
  .name :global(svg) { display: none }
  .tools { gap: 0 }
  .screens { order: 1; width: 100% }
}
