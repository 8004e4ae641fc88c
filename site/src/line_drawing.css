figure { margin: 0; min-width: 0; print-color-adjust: exact }

/* The padding leaves room for a pin at either end of the line. */
.scroller { overflow-x: auto; margin-inline: -.875rem; padding-inline: .875rem }
.sky, .ground, .axis { position: relative }

.sky {
  display: flex; justify-content: space-between; gap: 2rem; height: 7.5rem; padding: .5rem .75rem;
  border-radius: var(--radius) var(--radius) 0 0;
  background: linear-gradient(var(--sky), var(--haze));
}
.sky span { position: relative; font: italic .9375rem var(--font-heading) }
.sky span:last-child { text-align: end }

.ground { height: 6.5rem; border-top: 5px solid var(--usable); background: var(--rock) }

.gap { --tone: var(--waiting) }
.hole { --tone: var(--refused) }
.gap, .hole {
  --wash: color-mix(in srgb, var(--tone) 10%, var(--card));
  --stripe: color-mix(in srgb, var(--tone) 35%, var(--card));
  background: repeating-linear-gradient(135deg, var(--wash) 0 6px, var(--stripe) 6px 7.5px);
}
.span {
  position: absolute; top: -5px; bottom: 0; display: grid; place-items: center;
  border-top: 5px dotted var(--tone); container-type: inline-size;
}
.span.hole { border-top-style: solid }
.span b { padding: 0 .5rem; border: 1px solid var(--tone); border-radius: 1rem; background: var(--card); font-size: .8125rem; white-space: nowrap }
@container (width < 3.25rem) { .span b { display: none } }

.pin {
  position: absolute; bottom: calc(100% + 1px); display: flex; justify-content: center; align-items: end;
  min-width: .5rem; max-width: 1.75rem; height: auto; min-height: 0; padding: .25rem 0; translate: -50%;
}
.pin :global(svg) { max-width: 100%; height: auto }
.pin:hover, .pin:focus-visible { z-index: 1; border-radius: 50%; background: var(--card) }

/* A surveyor's flag marks each spot to ask for next. */
.asked::before {
  content: ""; display: block; width: .875rem; height: 1.125rem; background: var(--primary-text);
  clip-path: polygon(0 0, 100% 28%, 15% 56%, 15% 100%, 0 100%);
}
.pin.asked::before { position: absolute; left: calc(50% - 1px); bottom: calc(100% - .4rem); height: 1.5rem }

/* A sensor is buried under its pin. One to collect now has its own shape, as well as its color. */
.sensor { display: block; width: .75rem; height: .75rem; border: 2px solid var(--card); border-radius: 50%; background: var(--primary-text); box-shadow: 0 0 0 1px var(--primary-text) }
.sensor.urgent { border-radius: 0; background: var(--refused); box-shadow: 0 0 0 1px var(--refused); rotate: 45deg }
.pin .sensor { position: absolute; left: 50%; top: calc(100% + .5rem); translate: -50% }
.pin .sensor.urgent { top: calc(100% + 1.5rem) }

.axis { height: 1.75rem; color: var(--muted-foreground); font-size: .75rem }
.axis span { position: absolute; padding: .25rem 0 0 .25rem; border-left: 1px solid; line-height: 1rem; white-space: nowrap }
@media (width < 40rem) { .axis span:nth-child(even) { display: none } }

figcaption, .legend { display: flex; flex-wrap: wrap; gap: .375rem 1.25rem; align-items: center }
figcaption { justify-content: space-between; margin-top: .75rem; font-size: .8125rem }
figcaption label { display: flex; gap: .5rem; align-items: center; font: inherit }
.legend { margin: 0; padding: 0 }
.legend li { display: flex; gap: .375rem; align-items: center; margin: 0 }
.legend .gap, .legend .hole { width: 1.25rem; height: .875rem; border: 1px solid var(--tone) }
