/* A high-contrast theme replaces backgrounds and drops shadows, but leaves a canvas and an SVG's ink
   alone. So whatever is a picture, or means something by its color, has to keep its own colors. */

@media (forced-colors: active) {
  .scope, .flagged, .readings dt::before, .readings .doubted, .keyed::before { forced-color-adjust: none }
  .overview .done { background: CanvasText }

  /* These are beside the scope's paper, and not on it. */
  .lane-name, .scale, .slice .caption, .time-axis { forced-color-adjust: auto }

  /* Where the ordinary themes have a tint or a faint line, these have a plain one. */
  .label { box-shadow: 0 0 0 1px var(--ink) }
  .overview, .omitted:not(:empty) { outline: 1px solid }
  .readings .doubted { outline: 2px solid }
  .advice:has(.warning, .danger) { outline: 1px dashed }
}
