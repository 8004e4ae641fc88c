@import "stet/look";

/* Lapis lazuli, on the warm grays of a dry valley. */
@palette { color: #27509b; gray: warm }

:root {
  --font-heading: Charter, "Iowan Old Style", Georgia, serif;
  --usable: #2b7a4b; --waiting: #c9840a; --other-dates: #7b52b8; --refused: #c23a2e;
  --sky: #dce8f5; --haze: #f5f3ec; --andes: #cbd6e4; --hills: #e9e2d0; --rock: #96785c; --sand: #f0d9a8;
}

@media screen and (prefers-color-scheme: dark) {
  :root {
    --usable: #5fc48a; --waiting: #efb440; --other-dates: #b79aea; --refused: #f07b6e;
    --sky: #16202f; --haze: #222a35; --andes: #2b3646; --hills: #34342f; --rock: #3d3025; --sand: #a98a5c;
  }
}

main { overflow-wrap: break-word }
main:has(> .reading) { max-width: 52rem; margin-inline: auto }
[role=tablist] { flex-wrap: wrap; row-gap: 0 }
.typed { white-space: pre-line; overflow-wrap: anywhere }
.pasted { min-height: 10rem; max-height: 45vh }
dialog:has(.pair, .pasted) { width: 36rem }
.pair { display: grid; gap: 1rem; grid-template-columns: repeat(auto-fit, minmax(8.5rem, 1fr)) }

.signed-out { visibility: hidden }
.sign-in-again { width: 26rem; border: 0; background: none; box-shadow: none }
.sign-in-again[open] { display: grid; gap: 1rem }
.sign-in-again > .row { order: -1 }
.sign-in-again::backdrop { background: var(--background) }
fieldset[name=code] { display: contents }
