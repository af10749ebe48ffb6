/* The panel that shows what the window measures. */

.meter {
  position: relative;
  display: grid;
  grid-template: "subject readings stepper" "verdict advice advice" / 13rem 1fr auto;
  gap: 0.6rem 1rem;
  padding: 0.75rem 1rem;
  border: 1px solid var(--border);
  border-radius: calc(var(--radius) * 1.5);
  background: var(--card);
}
.meter > .badge { position: absolute; top: 0; left: 1rem; translate: 0 -60% }

.subject { grid-area: subject; display: flex; align-items: center; gap: 0.65rem }
.subject h2 { font-size: 1.25rem; line-height: 1.2 }
.subject p { margin: 0; font-size: 0.85rem; white-space: nowrap }
.symbol {
  position: relative;
  flex: none;
  display: grid;
  place-content: center;
  width: 2.9rem;
  height: 2.9rem;
  border-radius: 50%;
  background: var(--selected);
  color: var(--primary-text);
  font-size: 1.7rem;
}
.symbol:hover { background: var(--accent) }
.symbol svg {
  position: absolute;
  right: -0.3rem;
  bottom: -0.2rem;
  width: 1.25rem;
  height: 1.25rem;
  padding: 0.2rem;
  border-radius: 50%;
  background: var(--primary);
  color: var(--primary-foreground);
}

.readings { grid-area: readings; display: grid; grid-template-columns: repeat(4, 1fr); gap: 0.25rem; margin: 0 }
.readings > div { padding: 0.1rem 0.4rem; border-radius: var(--radius) }
.readings dt { font-size: 0.8rem; color: var(--muted-foreground) }
.readings dt::before {
  content: "";
  display: inline-block;
  width: 0.55rem;
  height: 0.55rem;
  margin-right: 0.3rem;
  border-radius: 50%;
  background: var(--tone);
}
.readings dd { margin: 0; font-size: 1.25rem; font-weight: 600; font-variant-numeric: tabular-nums; white-space: nowrap }
.readings small { font-size: 0.75rem; font-weight: 400; color: var(--muted-foreground) }
.readings .doubted { background: var(--warning-soft); color: var(--warning) }

/* There's always room for two lines, so that the buttons below don't move. */
.advice { grid-area: advice; min-height: 2lh; margin: 0; padding-left: 0.4rem; align-content: center; line-height: 1.35; color: var(--muted-foreground) }

.verdict { grid-area: verdict; display: flex; align-items: center; gap: 0.4rem }
.verdict .primary { min-width: 7.5rem }
.stepper { grid-area: stepper; display: grid; grid-template-columns: auto 1.25rem auto; place-items: center; font-weight: 600 }
.stepper > span { grid-column: span 3; font-size: 0.8rem; font-weight: 400; color: var(--muted-foreground) }
.stepper button { width: 1.75rem; height: 1.75rem; min-height: 0 }
