.gaps { display: grid; gap: 1rem; align-items: start; grid-template-columns: repeat(auto-fill, minmax(min(21rem, 100%), 1fr)) }
.card { --gap: .625rem; border-top: 3px solid var(--waiting) }
.card.blocked { border-top-color: var(--refused) }
.spot { display: flex; gap: .625rem; align-items: center; width: calc(100% + 1rem); max-width: none; margin-inline: -.5rem; padding: .25rem .5rem; border-radius: var(--radius) }
.spot:hover { background: var(--muted) }
.about { display: grid; flex: 1; min-width: 0; text-align: start; overflow-wrap: anywhere }
