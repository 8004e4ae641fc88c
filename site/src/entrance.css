main { display: grid; gap: 1.5rem 4rem; align-content: center; align-items: center; max-width: 64rem; min-height: 100dvh; margin-inline: auto; padding: 1.5rem }
h1 { font-size: clamp(1.75rem, 4vw, 2.5rem); line-height: 1.1 }
p { font-size: 1.0625rem }
.picture { overflow: hidden; border-radius: var(--radius) }
.sky, .ground, .sensors { position: relative }
.sky { height: clamp(3.5rem, 10vw, 7rem); background: linear-gradient(var(--sky), var(--haze)) }
.sensors { display: flex; justify-content: space-around; margin-top: -1.25rem }
.ground { height: clamp(2rem, 8vw, 6rem); border-top: 4px solid var(--usable); background: var(--rock) }
@media (width >= 52rem) { main { grid-template-columns: 1fr 23rem } }
