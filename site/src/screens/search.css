.example { padding-block: 0.6rem; border-top: 1px solid var(--border) }
.example .columns { margin-block: 0.75rem 0.5rem; align-items: start }
.example .math, li .math { min-width: 9rem }
.to-show { flex: 1 }
