dl { display: grid; grid-template-columns: auto 1fr; gap: .625rem 1.5rem; margin: 0 }
dt { margin: 0; color: var(--muted-foreground) }
dd { margin: 0; overflow-wrap: anywhere }
