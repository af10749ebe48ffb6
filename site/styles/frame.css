/* The page's layout, its masthead and its toolbar. */

.lab { max-width: 110rem; margin-inline: auto; padding: 0.75rem 1.25rem 3rem }

/* Notices go above the scope. Below, they would cover the outliers on one side or the meter on the other. */
.toasts { --toasts-inset: 0 auto auto 17.5rem }

.masthead { display: flex; align-items: baseline; gap: 1rem; margin-bottom: 0.5rem }
.masthead h1 { font-size: 1.75rem; white-space: nowrap }
.masthead p { color: var(--muted-foreground) }

/* It takes the place of the masthead's sentence, so it covers nothing and a laptop's meter stays in view. */
.unsaved { display: block; align-self: center; padding: 0.2rem 0.6rem }
@media (width >= 66rem) {
  .has-unsaved .toasts { margin-top: 3.75rem }
}

main { display: grid; grid-template-columns: minmax(0, 1fr) clamp(22rem, 33%, 36rem); gap: 1.5rem }

.recording { display: grid; gap: 0.5rem; min-width: 0; align-content: start }

.toolbar { display: flex; flex-wrap: wrap; align-items: center; gap: 0.25rem }

.actions { display: flex; gap: 0.25rem; margin-left: auto; align-self: center }
.play { min-width: 5.25rem }

.summary, .results { grid-column: 1 / -1; display: grid; grid-template-columns: minmax(0, 1fr); gap: 0.75rem; margin-top: 0.5rem }
.summary h2, .results h2 { font: 600 1.4rem var(--font-heading) }
.summary header { display: flex; flex-wrap: wrap; align-items: end; justify-content: space-between; gap: 0.5rem 1rem }
.summary td { height: auto; padding-block: 0.25rem }

dialog.help { display: grid; grid-template-columns: 3fr 2fr; gap: 0.75rem 2.5rem; width: 56rem; max-width: calc(100vw - 2rem) }
.help header { grid-column: 1 / -1; display: flex; align-items: center; justify-content: space-between; gap: 1rem }
.help h2 { margin: 0; font: 600 1.5rem var(--font-heading) }
.lesson { display: grid; gap: 0.75rem; align-content: start }
.lesson p { margin: 0; font-size: 1.1rem }
.help dl { margin: 0; font-size: 0.9rem }
