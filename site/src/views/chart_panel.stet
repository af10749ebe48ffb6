// The chart, with the choice of speakers above it and its outliers below.
import browser
import icons { Icon }
import widgets/tabs
import ../analysis/ends
import ../picture/chart_axes { Scale }
import ../picture/figure
import ../picture/plot
import ../picture/viewport
import ../analysis/measurement
import ../analysis/track
import ../results/vowel_space { Token }
import ../speech/phones { Speaker }
import ../speech/script
import ../state/camera
import ../state/changes
import ../state/report
import ../state/saved
import ./chart { Chart }
import ./revisit { revisit }
import ./storage_warnings { DamageWarning, UnsavedBadge }

live tokens = saved.tokens.filter(token => report.speakers.has(token.word.speaker))
live words = script.words.filter(word => report.speakers.has(word.speaker))
live too_short = @words.count(word => measurement.is_too_short(word.nucleus))
live measurable = @words.size - @too_short

live plotted = match report.judged {
  some(judged) => plot.plot(report.scale, report.speakers, judged)
  none => plot.sketch(report.scale, report.speakers, saved.tokens)
}

// None stands for everyone.
const choices: List<Speaker?> = [:tom, :ines, :pip, none]

fn download_chart() {
  // F2 near the ends has no say in the chart or its outliers.
  claim never uses ends.ends_of

  finished = plot.plot(report.scale, report.speakers, report.judge_now())
  Files.download(File([figure.svg(finished)], "vowel-chart.svg"))
}

pub view ChartPanel() {
  <section class="chart-panel" aria-label="Results">
    <header>
      <tabs.Tabs
        id="speakers"
        aria-label="Speaker"
        items={choices}
        selected={report.chosen}
        on.select={report.choose(value)}
      >
        view label(choice) {
          if choice is some(speaker) {
            <span
              class="speaker-{speaker.name}"
              class.keyed={@plotted.telling() == :by_color}
              class.shaped={@plotted.telling() == :by_shape}
            >
              {speaker.label}
            </span>
          } else {
            "Everyone"
          }
        }
      </tabs.Tabs>
      <ScaleChoice/>
    </header>
    <tabs.Panel id="speakers">
      <div class="omitted" role="status">
        for note in @plotted.notes() { <p>{note}</p> }
      </div>
      <Chart key={report.scale} shown={@plotted} is_sketch={report.judged is none}/>
      <div class="tally">
        <p>
          <b>"{@tokens.size} of {@measurable}"</b>
          " measured "
          <small>"({@too_short} more are too short)"</small>
        </p>
        <UnsavedBadge/>
        <MeasureTheRest/>
      </div>
      <div class="outliers">
        <DamageWarning/>
        <Outliers outliers={@tokens.filter(token => token.is_outlier())}/>
      </div>
      <footer>
        <small>
          "A hollow dot is left out of the summary. An ellipse lies two SDs from its vowel’s mean."
        </small>
        <button class="small" on.click={download_chart()}>
          <Icon name={icons.download}/>"Download chart"
        </button>
      </footer>
    </tabs.Panel>
  </section>
}

view ScaleChoice() {
  claim never uses Storage.set

  <div class="segmented" role="group" aria-label="Scale">
    for choice in Scale.all {
      <button
        class="small"
        aria-pressed={report.scale == choice}
        on.click={report.set_scale(choice)}
      >
        {choice.label}
      </button>
    }
  </div>
}

view MeasureTheRest() {
  claim never uses viewport.Viewport.new
  claim never uses camera.set_sharpness

  // A doubted vowel is measured and saved like any other.
  claim never uses track.doubts

  <button
    class="small"
    disabled={@tokens.size == @measurable}
    on.click={changes.measure_the_rest(@words)}
  >
    <Icon name={icons.wand_sparkles}/>"Measure the rest"
  </button>
}

view Outliers(outliers: [Token]) {
  if @tokens.is_empty() and report.scale == :normalized {
    <p>"Measure each of a speaker’s ten vowels, and their dots appear here."</p>
  } else if @tokens.is_empty() {
    <p>
      "The faint letters are textbook values. Accept a measurement, and it lands here as a dot. Click anywhere on the chart to hear the vowel there."
    </p>
  } else if outliers.is_empty() {
    <p>"No outliers. Click any dot to return to its moment in the recording."</p>
  } else {
    <p>
      "{outliers.size.with_noun("outlier", "outliers")}. Click a ringed dot, or its word, to see what happened."
    </p>
    for token in outliers key token.word.index {
      <button class="small" on.click={revisit(token.word.index)}>
        "{token.word.speaker.label}’s “{token.word.syllable.spelling}”"
      </button>
    }
  }
}
