.theorems { columns: 21rem; column-gap: 2rem; margin: 0; padding: 0; list-style: none }
.theorems li { display: flex; align-items: baseline; gap: 0.6rem; margin: 0; padding-block: 0.35rem; break-inside: avoid }
.number { min-width: 1.6rem; text-align: end }
small { display: block; color: var(--muted-foreground); font-style: italic; overflow-wrap: anywhere }
