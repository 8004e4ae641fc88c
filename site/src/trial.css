.trial { display: flex; flex-wrap: wrap; gap: .75rem 1rem; align-items: start; padding-top: 1rem; border-top: 1px solid var(--border) }
.trial > label { flex: 1 1 8.5rem }
.trial > div { display: grid; flex: 4 1 16rem; gap: .375rem }
.trial > div > span { font-weight: 500 }
.notice { padding: .5rem .75rem; border-radius: var(--radius); background: color-mix(in srgb, var(--primary) 12%, var(--card)) }
.notice p { flex: 1 1 16rem; max-width: none }
@media print { .trial { display: none } }
