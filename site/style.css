@import "stet/look";

/* Lapis lazuli, on the warm grays of a dry valley. */
@palette { color: #27509b; gray: warm }

:root {
  --font-heading: Charter, "Iowan Old Style", Georgia, serif;
  --usable: light-dark(#2b7a4b, #5fc48a);
  --waiting: light-dark(#d9930d, #efb440);
  --other-dates: light-dark(#7b52b8, #b79aea);
  --refused: light-dark(#c23a2e, #f07b6e);
}

main { overflow-wrap: break-word }
.typed { white-space: pre-line; overflow-wrap: anywhere }
dialog:has(.pair) { width: 36rem }
.pair { display: grid; gap: 1rem; grid-template-columns: repeat(auto-fit, minmax(8.5rem, 1fr)) }

.sign-in { width: 100%; max-width: 24rem; margin-inline: auto }
.signed-out { visibility: hidden }
.sign-in-again { width: 26rem; border: 0; background: none; box-shadow: none }
.sign-in-again[open] { display: grid; gap: 1rem }
.sign-in-again > .row { order: -1 }
.sign-in-again::backdrop { background: var(--background) }
fieldset[name=code] { display: contents }
