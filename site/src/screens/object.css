.stack { outline: none }
.columns { --gap: 1rem; align-items: start }

.facts { display: grid; grid-template-columns: repeat(auto-fill, minmax(min(15rem, 100%), 1fr)); gap: 0 2rem; margin: 0.5rem -0.5rem 0; padding: 0; list-style: none }
.facts li { display: flex; align-items: start; gap: 0.25rem; margin: 0 }
.facts .plain { display: flex; flex: 1; justify-content: start; align-items: start; gap: 0.6rem; min-width: 0; padding: 0.35rem 0.5rem; border-radius: var(--radius); text-align: start }
.facts .plain:is(:hover, [aria-current]) { background: var(--muted) }
.facts small { display: block; color: var(--muted-foreground); overflow-wrap: anywhere }
.facts .small { margin-top: 0.35rem; color: var(--tone) }
