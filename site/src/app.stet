// A phonetics lab in a page: measure the vowels in a recording, and build a vowel chart.
import widgets/dialog
import widgets/toasts
import widgets/tooltips
import ./analysis/pitch
import ./analysis/reading
import ./analysis/track
import ./state/changes
import ./state/commands
import ./state/opening
import ./state/recording
import ./state/saved
import ./views/chart_panel { ChartPanel }
import ./views/help { Help }
import ./views/masthead { Masthead }
import ./views/meter { Meter }
import ./views/overview { Overview }
import ./views/results_table { ResultsTable }
import ./views/scope { Scope }
import ./views/summary_table { SummaryTable }
import ./views/toolbar { Toolbar }

// Nothing on the page writes what's saved, except through the student's own six changes to it.
claim never uses Storage.set except [
  changes.accept,
  changes.measure_the_rest,
  changes.remove,
  changes.start_over,
  changes.undo_change,
  changes.redo_change,
]

// They all save in the same way.
claim never uses Storage.set except [changes.make]

// Only the keyboard and these views' buttons can set one off, so nothing that follows the pointer,
// the wheel or the camera can. Each of them claims in turn that it leaves the camera alone.
claim never uses Storage.set except [
  commands.press,
  meter.Verdict,
  chart_panel.MeasureTheRest,
  results_table.StartOver,
  masthead.UndoAndRedo,
]

// Nothing is saved until what a crash took has had its chance to come back.
claim before Storage.set(_, _, _) { opening.wait_or_decline returned :go_ahead }

// No key writes what's saved unless it stands for one of these three commands.
claim before commands.change_notebook(_) {
  commands.command_for returned some(:accept | :undo | :redo)
}

// The notebook is emptied only after a yes.
claim before changes.clear() { dialog.confirm returned true }

// Every pitch is checked against the labels.
claim never uses pitch.pitch_of except [reading.pitch_in]

// One function gives the meter, the table and the report their doubts.
claim never uses track.doubts except [recording.doubts_about]

view Page() {
  <div class="lab" class.has-unsaved={saved.has_failed} on.keydown={commands.press(event)}>
    <Masthead/>
    <Overview/>
    <main>
      <section id="recording" class="recording" aria-label="Recording">
        <Toolbar/>
        <Scope/>
        <Meter/>
      </section>
      <ChartPanel/>
      <SummaryTable/>
      <ResultsTable/>
    </main>
    if commands.shows_help { <Help/> }
    <dialog.ConfirmDialog/>
    <toasts.ToastList/>
    <tooltips.Tooltips popup_class="tip"/>
  </div>
}
