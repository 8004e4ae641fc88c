.chart { position: relative; height: 16rem; border-radius: var(--radius); background: var(--haze); print-color-adjust: exact }
.band { position: absolute; inset-inline: 0; border-block: 1px solid var(--primary-text); background: color-mix(in srgb, var(--primary-text) 12%, transparent) }
.band b { position: absolute; z-index: 1; bottom: calc(100% + 1px); right: 0; padding: .125rem .5rem; background: var(--haze); color: var(--primary-text); font-size: .8125rem }
.bar { position: absolute; width: .5rem; margin-left: -.25rem; border-radius: 2px; background: var(--other-dates) }
.bar.usable { background: var(--usable) }
.rule { position: absolute; inset-inline: 0; padding-inline: .5rem; border-top: 1px dashed var(--border); color: var(--muted-foreground); font-size: .75rem; text-align: end }
