/* The scope's lanes are stacked in one box, so a percentage across is the same moment in each. */

.scope {
  --slice-width: 6rem;
  position: relative;
  margin-inline: 3rem var(--slice-width);
  cursor: crosshair;
  touch-action: pan-y;
  user-select: none;
}

.lane { position: relative; background: var(--paper); color: var(--ink); box-shadow: 0 0 0 1px #d9d4c7 }
.lane > svg, .lane > canvas, .tier { position: absolute; inset: 0; width: 100%; height: 100%; overflow: hidden }
.lane + .lane { margin-top: 1px }
.scope path { vector-effect: non-scaling-stroke; stroke-linecap: round; stroke-linejoin: round }

.lane-name, .scale {
  position: absolute;
  right: calc(100% + 0.4rem);
  font-size: 0.7rem;
  line-height: 1;
  white-space: nowrap;
  color: var(--muted-foreground);
  pointer-events: none;
}
.lane-name { top: 50%; translate: 0 -50% }
.scale { translate: 0 50% }

.waveform { height: 4rem }
.waveform path { fill: var(--ink); stroke: var(--ink); stroke-width: 0.75 }

.spectrogram { height: clamp(13rem, 100vh - 33.5rem, 30rem) }

.stretch { position: absolute; top: 0; bottom: 0 }

.sounds, .words { height: 1.6rem }
.label {
  display: grid;
  place-content: center;
  overflow: hidden;
  container-type: size;
  background: #f1ecdf;
  box-shadow: 0 0 0 1px #c9c3b3;
}
.label.vowel { background: #e6dfca; font-weight: 600 }

/* A label that's too narrow for its text is left blank. */
@container (width < 9px) { .sounds .label span { display: none } }
@container (width < 40px) { .words .label span { display: none } }

.time-axis { height: 1.25rem; overflow: hidden; background: none; box-shadow: none }
.time-axis span {
  position: absolute;
  padding: 0.2rem 0 0 0.25rem;
  border-left: 1px solid var(--input);
  font-size: 0.7rem;
  line-height: 1;
  white-space: nowrap;
  color: var(--muted-foreground);
}

.pitch-lane { height: 4.5rem }
.pitch-lane .lane-name { top: 0.6rem }
.rule { stroke: var(--rule) }

.halo { stroke: var(--paper); stroke-width: 5.5 }
.dots { stroke: var(--tone); stroke-width: 3.5 }

/* Each quantity has one color, wherever it's shown. */
.pitch { --tone: var(--pitch) }
.f1 { --tone: var(--f1) }
.f2 { --tone: var(--f2) }
.f3 { --tone: var(--f3) }

.flag { position: absolute; inset-block: 0; width: 1rem; color: var(--flag); border-left: 1.5px dashed }
.flag svg { display: block; width: 1.1rem; height: 1.1rem; margin-left: -4px; fill: var(--flag) }
.next-flag svg { color: var(--flag); fill: var(--flag) }

.too-far {
  z-index: 1;
  position: absolute;
  top: 0.5rem;
  left: 50%;
  translate: -50%;
  padding: 0.15rem 0.75rem;
  border-radius: 1rem;
  background: var(--ink);
  color: var(--paper);
  font-size: 0.8rem;
}

.label.measured { background: #bfe3d8 }
.label.measured span::after { content: " ✓"; font-size: 0.75em; color: #12715a }

.chosen-vowel { bottom: 2.9rem; border-inline: 1px solid #1f6f78; pointer-events: none }

.window {
  bottom: 4.55rem;
  border: 1.5px solid #0b8f9e;
  border-top-width: 7px;
  border-radius: 4px 4px 0 0;
  background: rgb(20 190 205 / 0.16);
  cursor: ew-resize;
}

/* This makes a narrow window easier to catch. */
.window::before { content: ""; position: absolute; inset: -10px -6px 0 }

.playhead { position: absolute; inset-block: 0 1.25rem; border-left: 2px solid var(--f1); pointer-events: none }

.ruler { position: absolute; inset-inline: 0; border-top: 1px dotted var(--ink); pointer-events: none }
.ruler span {
  position: absolute;
  bottom: 2px;
  left: 2px;
  padding: 0 0.35rem;
  border-radius: 3px;
  background: var(--ink);
  color: var(--paper);
  font-size: 0.75rem;
  font-variant-numeric: tabular-nums;
}

.slice {
  position: absolute;
  inset-block: 0;
  left: calc(100% + 0.4rem);
  width: calc(var(--slice-width) - 0.4rem);
  background: var(--paper);
  box-shadow: 0 0 0 1px #d9d4c7;
  pointer-events: none;
}
.slice svg { display: block; width: calc(100% - 1.1rem); height: 100% }
.slice .caption { position: absolute; bottom: calc(100% + 0.3rem); font-size: 0.7rem; line-height: 1.2; color: var(--muted-foreground) }
.spectrum { fill: #c9c3b3 }
.curve { fill: none; stroke: var(--ink); stroke-width: 1.5 }
.peak { position: absolute; inset-inline: 0; border-top: 1px solid var(--tone); color: var(--tone) }
.peak b { position: absolute; right: 0; padding: 0 2px; translate: 0 -55%; background: var(--paper); font-size: 0.7rem; line-height: 1 }
