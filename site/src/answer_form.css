.dates { display: grid; grid-template-columns: 1fr; grid-auto-flow: column; gap: .5rem; align-items: end }
.link { justify-self: start }
.dates + .dates { padding-top: 1rem; border-top: 1px solid var(--border) }
