.surveys { display: grid; gap: 1rem; padding: 0; grid-template-columns: repeat(auto-fill, minmax(min(24rem, 100%), 1fr)) }
li { position: relative; margin: 0 }
li:hover { border-color: var(--primary) }

/* The title's link covers its whole card. */
h2 a { color: inherit; text-decoration: none }
h2 a::after { content: ""; position: absolute; inset: 0 }

svg { width: 100%; height: .625rem; border-radius: 1rem; background: var(--usable) }
.gap { fill: var(--waiting) }
.hole { fill: var(--refused) }
