.conflict { --gap: 0.75rem; margin: 0 0 1rem; padding: 0.9rem; border: 1px solid var(--no); border-radius: var(--radius); outline: none }
p { margin: 0; overflow-wrap: anywhere }
strong { color: var(--no) }
button { height: auto; max-width: 100%; white-space: normal; overflow-wrap: anywhere }
