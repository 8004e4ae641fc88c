.mark { flex: none; width: 1.25rem; height: 1.25rem; fill: var(--card); stroke: currentColor; stroke-width: 2; stroke-linejoin: round; stroke-linecap: round }
.usable { color: var(--usable); fill: currentColor }
.unanswered { color: var(--waiting) }
.other_dates { color: var(--other-dates) }
.half { fill: currentColor; stroke: none }
.refused { color: var(--refused); stroke-width: 3 }
.owner_disabled { color: var(--muted-foreground) }
.standing { display: inline-flex; gap: .375rem; align-items: center; vertical-align: middle; white-space: nowrap }
.standing .mark { width: 1rem; height: 1rem }
