// A phonetics lab in a page: measure the vowels in a recording, and build a vowel chart.
import widgets/dialog
import widgets/toasts
import widgets/tooltips
import ./state/commands
import ./state/saved
import ./views/chart_panel { ChartPanel }
import ./views/help { Help }
import ./views/masthead { Masthead }
import ./views/meter { Meter }
import ./views/overview { Overview }
import ./views/results_table { ResultsTable }
import ./views/scope { Scope }
import ./views/toolbar { Toolbar }

// Nothing on the page writes what's saved, except through the student's own six changes to it.
claim never uses Storage.set except [
  saved.accept,
  saved.fill_in,
  saved.remove,
  saved.clear,
  saved.undo_change,
  saved.redo_change,
]

view Page() {
  <div class="lab" on.keydown={commands.press(event)}>
    <Masthead/>
    <Overview/>
    <main>
      <section id="recording" class="recording" aria-label="Recording">
        <Toolbar/>
        <Scope/>
        <Meter/>
      </section>
      <ChartPanel/>
      <ResultsTable/>
    </main>
    if commands.shows_help { <Help/> }
    <dialog.ConfirmDialog/>
    <toasts.ToastList/>
    <tooltips.Tooltips/>
  </div>
}
