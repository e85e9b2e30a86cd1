form.sheet { display: grid; gap: 0.6rem; padding: 0.9rem 1.1rem; border: 2px solid var(--foreground) }
fieldset { display: flex; flex-flow: row wrap; gap: 0.4rem; margin: 0; padding: 0; border: 0 }
legend { margin-bottom: 0.5rem; padding: 0; font-weight: 600 }
label {
  padding: 0.35rem 0.75rem;
  border-left: 4px solid var(--color);
  border-radius: 0.25rem;
  background: color-mix(in srgb, var(--color) 13%, transparent);
}
.row { --gap: 0.4rem }
.row input { flex: 1 1 17rem }
