// Every accepted measurement, in a table that can be sorted and downloaded.
import browser
import icons { Icon }
import extra/data_table { DataTable, column }
import widgets/dialog
import ../picture/viewport
import ../results/sheet { Row }
import ../state/camera
import ../state/recording
import ../state/saved
import ./revisit { revisit }

live rows = saved.tokens.map(token => sheet.row_of(token))

action ask_to_clear() {
  skip if running

  question = "Remove all {saved.entries.size.with_noun("measurement", "measurements")}?"
  if await dialog.confirm(question, accept: "Remove all", is_destructive: true) { saved.clear() }
}

fn download() { Files.download(File([sheet.to_csv(@rows)], "vowels.csv")) }

pub view ResultsTable() {
  live columns = [
    column("word", "Word"),
    column("speaker", "Speaker", filter: true),
    column("vowel", "Vowel", filter: true, cell_class: "ipa"),
    column("f1", "F1 (Hz)", numeric: true),
    column("f2", "F2 (Hz)", numeric: true),
    column("f3", "F3 (Hz)", numeric: true),
    column("pitch", "Pitch (Hz)", numeric: true),
    column("length_ms", "Length (ms)", numeric: true),
    column("seconds", "Time (s)", numeric: true),
  ]

  live table = data_table.table(@rows, row => "{row.index}", @columns)

  <section class="results">
    <h2>"Your measurements"</h2>
    <DataTable
      table={@table}
      label="Measurements"
      cards={false}
      empty="There are none yet. Those that you accept are kept in this browser."
    >
      view cell(row, field) {
        match field {
          "word" => <WordCell row={row}/>
          "seconds" => "{row.seconds.to_fixed(2)}"
          "pitch" => <PitchCell row={row}/>
          else => "{@table.cell_text(row, field)}"
        }
      }
      view buttons() {
        <button disabled={@rows.is_empty()} on.click={download()}>
          <Icon name={icons.download}/>"Download CSV"
        </button>
        <StartOver/>
      }
    </DataTable>
  </section>
}

view StartOver() {
  claim never uses viewport.Viewport.new
  claim never uses camera.set_sharpness

  <button class="ghost" disabled={@rows.is_empty()} on.click={ask_to_clear()}>"Start over"</button>
}

view WordCell(row: Row) {
  <button class="link" aria-label="Go to {row.speaker}’s {row.word}" on.click={revisit(row.index)}>
    {row.word}
  </button>
  if row.is_outlier { " " <span class="badge warning">"outlier"</span> }
}

// The chart shows up a mistracked formant, but not a mistracked pitch, so that's marked here.
view PitchCell(row: Row) {
  if has_doubtful_pitch(row.index) { <span class="badge warning">"jump"</span> " " }
  if row.pitch is some(pitch) { "{pitch}" } else { "none" }
}

fn has_doubtful_pitch(word: Int) -> Bool {
  entry = saved.entries.get(word) else return false
  track = recording.tracks.get(word) else return false
  track.doubts_at(entry.at(), track).has(:pitch)
}
