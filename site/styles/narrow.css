/* On a tablet the chart goes under the scope, and on a phone the meter is stacked too. */

@media (width < 66rem) {
  .toasts { --toasts-inset: 0 auto auto 0.75rem }
  main { grid-template-columns: minmax(0, 1fr) }
  .masthead p { display: none }
  .has-unsaved .masthead { flex-wrap: wrap; row-gap: 0.25rem }
  .unsaved { order: 1; width: 100% }
  .spectrogram { height: clamp(12rem, 30vh, 22rem) }
  .chart-panel { width: 100%; max-width: 34rem; margin-inline: auto }
}

@media (width < 44rem) {
  .lab { padding-inline: 0.75rem }
  dialog.help { grid-template-columns: 1fr }

  .scope { --slice-width: 0rem }
  .slice { display: none }
  .waveform { height: 2.75rem }

  .meter {
    grid-template: "subject stepper" "readings readings" "advice advice" "verdict verdict" / 1fr auto;
    gap: 0.4rem;
    padding: 0.75rem;
  }
  .readings > div { padding-inline: 0.25rem }
  .readings dd { font-size: 1.05rem }
  .advice { min-height: 3lh; padding: 0 }
  .verdict .primary { flex: 1 }
}
