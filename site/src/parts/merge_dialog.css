/* Only the list scrolls, so what would come of the merge stays in sight beside the buttons. */
.merge { position: relative; min-height: 0; margin: 0 -0.5rem; padding-inline: 0.5rem; overflow-y: auto; outline: none }
.offer { margin: 0 0 0.75rem; overflow-wrap: anywhere }

footer { flex: none; flex-wrap: wrap; align-items: center; margin: 0; padding-top: 0.75rem; border-top: 1px solid var(--border) }
.outlook { flex: 1 1 18rem; margin: 0; font-weight: 500; overflow-wrap: anywhere }
.alert { flex-basis: 100%; margin: 0 }
