.paper { border-top: 2px solid var(--foreground) }
.line {
  display: flex;
  gap: 0.75rem;
  align-items: center;
  justify-content: space-between;
  width: 100%;
  padding: 0.35rem 0.25rem;
  border-bottom: 1px solid var(--border);
  border-radius: 0;
  font: 1.05rem var(--font-heading);
  overflow-wrap: anywhere;
}
.line:hover { background: color-mix(in srgb, var(--color) 10%, transparent) }
.box {
  display: grid;
  flex: none;
  place-items: center;
  width: 1.9rem;
  height: 1.9rem;
  border: 1.5px solid var(--foreground);
  font-weight: 700;
}
[aria-pressed="true"] .box { background: color-mix(in srgb, var(--color) 35%, transparent) }
.order { font-size: 0.8125rem }
.receipt:empty { display: none }
