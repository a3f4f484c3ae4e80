/* Only the list scrolls, so the count and the buttons stay in sight. */
.redundant { min-height: 0; margin: 0 -0.5rem; padding-inline: 0.5rem; overflow-y: auto; outline-offset: -2px }
.redundant p { margin: 0 0 0.75rem }
ul { margin: 0; padding: 0; list-style: none }
li { min-width: 0; margin: 0 }

.objects > li { padding-block: 0.6rem; border-top: 1px solid var(--border) }
h3 { margin: 0 0 0.35rem; font-weight: 600; letter-spacing: 0 }
.entries { display: flex; flex-wrap: wrap; gap: 0.35rem }
.entries > li { padding: 0.05rem 0.55rem; border-radius: var(--radius); background: var(--tint); color: var(--tone); font-size: 1rem }

footer { flex: none; flex-wrap: wrap; margin: 0; padding-top: 0.75rem; border-top: 1px solid var(--border) }
.alert { flex-basis: 100%; margin: 0 }
