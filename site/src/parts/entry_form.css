/* It stays in reach at the foot of the panel, while a long proof scrolls behind it. */
.entry { position: sticky; bottom: -1.25rem; margin-bottom: -1.25rem; padding-block: 1rem; background: var(--sheet); border-top: 1px solid var(--border); outline: none }
.entry form { --gap: 0.5rem }
.entry :is(.yes, .no) { color: var(--tone) }
