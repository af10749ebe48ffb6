/* A laptop's window is short, so what's above the spectrogram makes room for the meter below it. */

@media (width >= 66rem) and (height < 46.5rem) {
  .lab { padding-top: 0.25rem }
  .masthead { margin-bottom: 0.25rem }
  .overview { margin-bottom: 0.5rem }
  .waveform { height: 2.75rem }
  .spectrogram { height: max(12rem, 100vh - 30.5rem) }
}
