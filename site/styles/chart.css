/* The vowel chart and what's around it. The chart's places and sizes are in chart_layout.stet.

   The downloaded chart has no style sheet, so figure.stet has a copy of the marks' colors (as they
   are in the light theme), opacities and dashes. Change them there too. */

.chart-panel { min-width: 0 }
.chart-panel header { display: flex; flex-wrap: wrap; align-items: center; gap: 0.4rem }
.chart-panel [role="tablist"] { flex: auto }
.chart-panel [role="tabpanel"] { display: grid; gap: 0.6rem; padding: 0.6rem 0 0 }
.omitted { padding: 0.4rem 0.6rem; border-radius: var(--radius); background: var(--warning-soft) }
.omitted:empty { position: absolute; padding: 0 }
.omitted p { margin: 0; font-size: 0.8rem }

.vowel-fleece { --hue: 255 }
.vowel-kit { --hue: 150 }
.vowel-dress { --hue: 305 }
.vowel-trap { --hue: 55 }
.vowel-lot { --hue: 15 }
.vowel-thought { --hue: 275 }
.vowel-foot { --hue: 340 }
.vowel-goose { --hue: 175 }
.vowel-strut { --hue: 220 }
.vowel-nurse { --hue: 115 }

/* When speakers are compared in hertz, color tells them apart instead. */
.compares .speaker-tom, .compares .speaker-tom *, .keyed.speaker-tom { --hue: 250 }
.compares .speaker-ines, .compares .speaker-ines *, .keyed.speaker-ines { --hue: 350 }
.compares .speaker-pip, .compares .speaker-pip *, .keyed.speaker-pip { --hue: 150 }
.chart *, .keyed { --mark: light-dark(oklch(0.54 0.15 var(--hue, 205)), oklch(0.77 0.13 var(--hue, 205))) }
.keyed::before { content: "● "; color: var(--mark) }
.shaped.speaker-tom::before { content: "● " }
.shaped.speaker-ines::before { content: "■ " }
.shaped.speaker-pip::before { content: "▲ " }

.chart { width: 100%; overflow: visible; user-select: none }
.chart * { pointer-events: none }
.plot { fill: var(--card); stroke: var(--border); pointer-events: all; cursor: crosshair }

.grid line { stroke: var(--border) }
.grid text { fill: var(--muted-foreground) }
.f2-tick, .axis-name { text-anchor: middle }
.f1-tick { dominant-baseline: middle }

.textbook { fill: none; stroke: var(--input); stroke-dasharray: 2 4; stroke-linecap: round }
.rim { fill: var(--mark); fill-opacity: 0.07; stroke: var(--mark); stroke-opacity: 0.5; stroke-linejoin: round }
.usual { fill: var(--mark); fill-opacity: 0.1 }
.ellipse { fill: var(--mark); fill-opacity: 0.1; stroke: var(--mark); stroke-linejoin: round }
.letter { fill: var(--mark); text-anchor: middle; stroke: var(--card); stroke-width: 3; paint-order: stroke }
.letter.unmeasured { opacity: 0.55 }

.token line { stroke: var(--mark); stroke-opacity: 0.45 }
.outlier line { stroke-dasharray: 3 3; stroke-opacity: 0.8 }
.ring { fill: var(--warning-soft); stroke: var(--flag) }
.normalized .ring { fill: none }

/* A ring's fill may hide a dot that can be clicked, so it clears while the pointer is on the chart. */
.chart:hover .ring { fill: none }

.mark {
  fill: var(--mark);
  stroke: var(--card);
  transform-box: fill-box;
  transform-origin: center;
  transition: scale 120ms;
}
.mark.hollow { fill: var(--card); stroke: var(--mark) }
.pointed .mark { scale: 1.5 }
.pointed.outlier .mark { scale: 1.2 }

/* A target is as large as what's drawn there, with its outline. */
.target circle, .target path { fill: none; pointer-events: all; cursor: pointer }
.target { stroke: transparent }

/* A button is only a dot's middle, but its focus is shown around the whole dot or ring. */
.chart .dot { fill: none; pointer-events: fill; cursor: pointer; outline-offset: 4px }
.outlier .dot { outline-offset: 10px }

/* One dot's tooltip mustn't take the clicks of those under it. */
.lab:has(.chart:hover) .tip { pointer-events: none }

/* Until the doubts are known, no dot looks as if it's counted. */
.chart[aria-busy="true"] .mark { opacity: 0.3 }

@media (prefers-reduced-motion: no-preference) {
  .mark { animation: land 450ms ease-out }
}
@keyframes land { from { transform: scale(3.5); opacity: 0 } }

.sung { opacity: 0; animation: fade 1.8s ease-in }
.plot:focus-visible ~ .sung { opacity: 1 }
.sung circle { fill: var(--mark); fill-opacity: 0.2; stroke: var(--mark) }
.sung text { fill: var(--foreground); font-size: 12px; text-anchor: middle }
@keyframes fade { from { opacity: 1 } }

.sight { stroke: var(--foreground); stroke-width: 1.5; stroke-linecap: round }

.tally { display: flex; flex-wrap: wrap; align-items: center; justify-content: space-between; gap: 0.4rem }
.tally p, .outliers p { margin: 0 }
.tally small { color: var(--muted-foreground) }

.chart-panel footer { display: flex; align-items: center; justify-content: space-between; gap: 0.75rem }
.chart-panel footer small { color: var(--muted-foreground) }
.chart-panel footer button { flex: none }

.outliers { display: flex; flex-wrap: wrap; gap: 0.35rem }
.outliers p { width: 100%; color: var(--muted-foreground) }
.outliers button { background: var(--warning-soft); border-color: var(--flag) }
