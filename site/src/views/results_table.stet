// Every accepted measurement, in a table that can be sorted and downloaded.
import browser
import icons { Icon }
import extra/data_table { column }
import ../picture/viewport
import ../results/sheet { Row }
import ../state/camera
import ../state/changes
import ../state/recording
import ../state/report
import ../state/saved
import ../state/saved_ends
import ./revisit { revisit }

live rows = saved.tokens.map(token => sheet.row_of(token, saved_ends.by_entry[token.measurement]))

fn download() {
  text = sheet.to_csv(report.judge_now(), entry => saved_ends.by_entry[entry])
  Files.download(File([text], "vowels.csv"))
}

pub view ResultsTable() {
  live columns = [
    column("word", "Word"),
    column("speaker", "Speaker", filter: true),
    column("vowel", "Vowel", filter: true, cell_class: "ipa"),
    column("f1", "F1 (Hz)", numeric: true),
    column("f2", "F2 (Hz)", numeric: true),
    column("f3", "F3 (Hz)", numeric: true),
    column("f2_10", "F2 at 10%", numeric: true),
    column("f2_90", "F2 at 90%", numeric: true),
    column("pitch", "Pitch (Hz)", numeric: true),
    column("length_ms", "Length (ms)", numeric: true),
    column("seconds", "Time (s)", numeric: true),
  ]

  live table = data_table.table(@rows, row => "{row.index}", @columns)

  <section class="results">
    <h2>"Your measurements"</h2>
    <div class="stack">
      <data_table.Toolbar table={@table}>
        <button disabled={@rows.is_empty()} on.click={download()}>
          <Icon name={icons.download}/>"Download CSV"
        </button>
        <StartOver/>
      </data_table.Toolbar>
      <data_table.Table
        table={@table}
        label="Measurements"
        cards={false}
        empty="There are none yet. Those that you accept are kept in this browser."
      >
        view row(index, row) { <MarkedRow table={@table} index={index} shown={row}/> }
      </data_table.Table>
      <data_table.Footer table={@table}/>
    </div>
  </section>
}

view StartOver() {
  claim never uses viewport.Viewport.new
  claim never uses camera.set_sharpness

  <button class="ghost" disabled={@rows.is_empty()} on.click={changes.start_over()}>
    "Start over"
  </button>
}

// Doubts may need their word tracked, so they're worked out once, and only for the rows on show.
view MarkedRow(table: data_table.table<Row>, index: Size, shown: data_table.Row<Row>) {
  live entry = saved.entries.get(shown.record.index)
  live doubts = if @entry is some(entry) { recording.doubts_about(entry) } else { [] }

  <data_table.TableRow table={table} index={index} row={shown}>
    view cell(row, field) {
      if @doubts.any(quantity => quantity.name == field) {
        <span class="badge warning">"doubted"</span>
        " "
      }
      match field {
        "word" => <WordCell row={row}/>
        "seconds" => "{row.seconds.to_fixed(2)}"
        "pitch" if row.pitch is none => "none"
        "f2_10" if row.f2_10 is none => "none"
        "f2_90" if row.f2_90 is none => "none"
        else => "{table.cell_text(row, field)}"
      }
    }
  </data_table.TableRow>
}

view WordCell(row: Row) {
  <button class="link" aria-label="Go to {row.speaker}’s {row.word}" on.click={revisit(row.index)}>
    {row.word}
  </button>
  if row.is_outlier { " " <span class="badge warning">"outlier"</span> }
}
