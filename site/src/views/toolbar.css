.crumbs { display: flex; flex-wrap: wrap; margin: 0; padding: 0; list-style: none }
.crumbs li + li::before { content: "›" / ""; color: var(--muted-foreground) }
.crumbs [aria-current="true"] { font-weight: 600 }
