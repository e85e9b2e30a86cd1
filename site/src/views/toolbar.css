.crumbs { display: flex; flex-wrap: wrap; margin: 0; padding: 0; list-style: none }
.crumbs li + li::before { content: "›" / ""; color: var(--muted-foreground) }
.crumbs button { height: auto; text-align: start; white-space: normal; overflow-wrap: anywhere }
.crumbs [aria-current="true"] { font-weight: 600 }

.eyebrow { margin-inline: 0.4rem }
.chip { gap: 0.4rem; border-radius: 1rem }
.chip[aria-pressed="true"] { background: var(--foreground); color: var(--sheet) }
