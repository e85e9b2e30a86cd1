header p { margin: auto 0 }
header { display: flex; align-items: center; justify-content: space-between }
.stepper { display: flex; gap: 0.25rem }

.ledger {
  display: flex;
  flex-wrap: wrap;
  gap: 0.25rem 0.75rem;
  justify-content: space-between;
  margin: auto 0 0;
  padding-top: 0.75rem;
  border-top: 1px solid var(--border);
}
.ledger div { display: flex; flex-direction: column-reverse; text-align: end }
.ledger dd { margin: 0; font-weight: 600; font-variant-numeric: tabular-nums }
.ledger dt { color: var(--muted-foreground); font-size: 0.75rem; font-weight: 400 }

blockquote { margin: 0; padding-left: 0.75rem; border-left: 3px solid var(--border); overflow-wrap: anywhere }
