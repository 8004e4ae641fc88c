.verdict { display: flex; flex-wrap: wrap; gap: .875rem; align-items: center }
span { display: flex; flex: none }
span :global(svg) { width: 2.25rem; height: 2.25rem }
hgroup { flex: 1 1 8rem }
h2 { font-size: 1.375rem }
.badge { flex: none; margin-inline-start: auto }
