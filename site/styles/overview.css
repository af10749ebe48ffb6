/* The strip that shows the whole recording. */

.overview {
  position: relative;
  height: 3rem;
  margin-bottom: 0.75rem;
  overflow: hidden;
  border-radius: var(--radius);
  background: var(--secondary);
  cursor: ew-resize;
  touch-action: pan-y;
  user-select: none;
}
.overview > * { position: absolute; pointer-events: none }
.overview svg { left: 0; top: 1.05rem; width: 100%; height: 1.6rem; fill: var(--input) }

.overview .speaker {
  height: 100%;
  padding: 0.1rem 0.5rem;
  border-left: 2px solid var(--background);
  font-size: 0.75rem;
  color: var(--muted-foreground);
}
.overview .speaker b { color: var(--foreground) }

.flagged {
  top: 1.05rem;
  width: 9px;
  height: 7px;
  translate: -50%;
  background: var(--flag);
  clip-path: polygon(0 0, 100% 0, 50% 100%);
}

.in-view {
  inset-block: 1rem 0;
  min-width: 4px;
  border: 2px solid var(--primary);
  border-radius: 4px;
  background: color-mix(in srgb, var(--primary) 15%, transparent);
}

.overview .done { bottom: 0.1rem; width: 4px; height: 4px; translate: -50%; border-radius: 50%; background: var(--primary) }
