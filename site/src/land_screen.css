.request { font-size: 1rem }
h2 { font-size: 1.4rem }
h3 { font-size: 1.1rem }
.heading, footer { justify-content: space-between }
.heading { align-items: start }
ul { margin: 0; padding: 0 }
li { display: flex; flex-wrap: wrap; gap: .75rem; align-items: start; margin: 0; padding-block: 1rem; border-top: 1px solid var(--border) }
li:last-child { padding-bottom: 0 }
.about { display: grid; flex: 1 1 14rem; gap: .25rem; min-width: 0; overflow-wrap: anywhere }
footer { padding-top: 1rem; border-top: 3px double var(--border) }
.about > * { margin: 0 }
