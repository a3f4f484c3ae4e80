details { margin: 0; padding: 0; border: 0 }
summary { position: sticky; z-index: 1; top: 0; margin: 0; padding: 0.4rem 0.6rem; border-radius: var(--radius); background: var(--muted); font-weight: 600 }
ul { margin: 0; padding: 0; list-style: none }
li { margin: 0; min-width: 0 }
input { scroll-margin-top: 3rem }

.lines > li { padding: 0.45rem 0.6rem }
.lines > li + li { border-top: 1px solid var(--border) }
.line { display: flex; flex-wrap: wrap; align-items: baseline; column-gap: 0.75rem; overflow-wrap: anywhere }

/* Facts that have no note share a row, which keeps a long file short. */
.facts { display: flex; flex-wrap: wrap; column-gap: 1.25rem; padding-inline-start: 1.6rem }
.facts > li:not(.brief) { flex-basis: 100% }
.facts .math { font-size: 1rem }
.group > .line .math { font-weight: 600 }
.badge { margin-inline-start: 0.25rem }

.tick { display: flex; align-items: baseline; gap: 0.6rem; min-width: 0; margin: 0; padding-block: 0.2rem; font-weight: 400 }
.tick, .name { flex: 1 1 auto }
.lines > li > .line > :first-child { flex-basis: 0; min-width: 0 }
.tick input { flex: none; margin: 0; translate: 0 -0.1em }
.left-out { color: var(--muted-foreground) }
small { display: inline; color: var(--muted-foreground) }

.note, .filling, .differs { flex-basis: 100%; margin: 0; font-size: 0.875rem }
.note { padding-inline-start: 1.6rem; color: var(--muted-foreground); font-style: italic }
.differs { display: grid; grid-template-columns: auto minmax(0, 1fr); gap: 0.1rem 0.75rem; margin-block: 0.2rem; padding: 0.35rem 0.6rem; border-inline-start: 3px solid var(--open-tint) }
.differs dt { margin: 0; color: var(--muted-foreground); font-weight: 400 }
.differs dd { margin: 0 }
