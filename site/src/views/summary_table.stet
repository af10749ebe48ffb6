// The means and standard deviations of the speakers whose chart is chosen.
import browser
import icons { Icon }
import extra/data_table { Query }
import ../analysis/ends
import ../results/summary
import ../state/report
import ../state/saved

fn download_summary() {
  // F2 near the ends has no say in the summary.
  claim never uses ends.ends_of

  Files.download(File([summary.to_csv(report.judge_now())], "vowel-summary.csv"))
}

pub view SummaryTable() {
  live columns = summary.columns.map(
    field => data_table.column(
      field.name,
      summary.heading(field.name),
      sortable: false,
      numeric: field.kind == :int,
      cell_class: if field.name == "vowel" { "ipa" } else { none },
    )
  )

  live rows = report.judged.map(judged => summary.rows(judged, report.speakers))

  // One page holds all thirty rows.
  live table =
    data_table.table(@rows, row => row.speaker + row.vowel, @columns, Query { page_size: 50 })

  <section class="summary">
    <header>
      <hgroup>
        <h2>"Summary"</h2>
        <p>
          "In hertz, leaving out the outliers and whatever is doubted. SD is the standard deviation."
        </p>
      </hgroup>
      <button disabled={saved.entries.is_empty()} on.click={download_summary()}>
        <Icon name={icons.download}/>"Download summary"
      </button>
    </header>
    <data_table.Table
      table={@table}
      label="Summary"
      cards={false}
      empty="Each vowel that you measure on this chart gets a row here."
    />
  </section>
}
