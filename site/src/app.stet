// A phonetics lab in a page: measure the vowels in a recording, and build a vowel chart.
import icons
import widgets/dialog
import widgets/toasts
import widgets/tooltips
import ./state/saved
import ./views/chart_panel { ChartPanel }
import ./views/icon_button { IconButton }
import ./views/meter { Meter }
import ./views/overview { Overview }
import ./views/results_table { ResultsTable }
import ./views/scope { Scope }
import ./views/toolbar { Toolbar }

view Page() {
  <div class="lab">
    <header class="masthead">
      <h1>"Vowel Lab"</h1>
      <p>"Find the dark bands in each vowel, measure them, and watch the chart take shape."</p>
      <div class="actions">
        <IconButton
          label="Undo"
          icon={icons.undo_2}
          disabled={not saved.can_undo}
          on.click={saved.undo_change()}
        />
        <IconButton
          label="Redo"
          icon={icons.redo_2}
          disabled={not saved.can_redo}
          on.click={saved.redo_change()}
        />
      </div>
    </header>
    <Overview/>
    <main>
      <section id="recording" class="recording" aria-label="Recording">
        <Toolbar/>
        <Scope/>
        <Meter/>
      </section>
      <ChartPanel/>
      <ResultsTable/>
    </main>
    <dialog.ConfirmDialog/>
    <toasts.ToastList/>
    <tooltips.Tooltips/>
  </div>
}
