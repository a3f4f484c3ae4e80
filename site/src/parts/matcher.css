button { flex: none; color: var(--primary-text) }
.choice { flex-basis: 100%; order: 1; min-width: 0; margin-block: 0.4rem }
.choice :global([role=listbox]) { max-height: 11rem; overflow-y: auto }
