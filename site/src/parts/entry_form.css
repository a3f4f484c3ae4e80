.entry { padding-top: 1rem; border-top: 1px solid var(--border); outline: none }
.entry form { --gap: 0.5rem }
.entry :is(.yes, .no) { color: var(--tone) }
