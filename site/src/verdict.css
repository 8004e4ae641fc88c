.verdict { display: flex; gap: .875rem; align-items: center }
span { display: flex; flex: none }
span :global(svg) { width: 2.25rem; height: 2.25rem }
h2 { font-size: 1.375rem }
.badge { flex: none; margin-inline-start: auto }
