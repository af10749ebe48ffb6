// Both CSVs against a spreadsheet's way of working them out, on made-up notebooks.
import random
import ../analysis/ends { Ends }
import ../analysis/measurement { Measurement }
import ../analysis/track { Quantity }
import ../speech/phones { Speaker, Vowel }
import ../speech/script
import ./columns { Cells, lines_of, rows_of }
import ./counting { Judged }
import ./made_up { made_up }
import ./sheet
import ./summary
import ./vowel_space

// Each speaker has a seed, which decides their words, their mistakes and their doubts.
fn notebook(seeds: [u8; 3]) -> List<Judged> {
  var entries = List<Measurement>(), doubts = Map<Int, List<Quantity>>()
  for speaker in Speaker.all {
    var rng = random.new(seeds[Int(speaker)])
    share = 1 + rng.below(5)
    for word in script.words_of(speaker) {
      if word.delivery == :clipped or rng.below(4) >= share { continue }
      usual = vowel_space.textbook_spot(speaker, word.syllable.vowel)
      f1 = usual.f1 + if rng.below(12) == 0 { 600 } else { rng.between(-30, 30) }
      pitch = if rng.below(6) == 0 { none } else { some(rng.between(90, 260)) }
      f2 = usual.f2 + rng.between(-90, 90)
      entries.push(made_up(speaker, word.syllable.spelling, f1, f2, pitch: pitch))
      doubts[word.index] = Quantity.all.filter(_ => rng.below(15) == 0)
    }
  }

  counting.judge(vowel_space.tokens(entries), entry => doubts[entry.word])
}

// These are wild or missing, so that they'd show in any figure that they had a say in.
fn made_up_ends(entry: Measurement) -> Ends {
  Ends { f2_10: 7000 + entry.word, f2_90: if entry.word % 2 == 0 { none } else { some(1) } }
}

fn average(values: [F64]) -> F64 { values.sum() / F64(values.size) }

fn stdev(values: [F64]) -> F64 {
  (values.sum(value => (value - average(values)).powi(2)) / F64(values.size - 1)).sqrt()
}

fn mean_and_sd(values: [F64]) -> Text {
  // The nudge takes a half up, even if it has come out a hair short.
  mean = if values.size < 1 { "" } else { (average(values) + 1e-9).to_fixed(0) }
  sd = if values.size < 2 { "" } else { (stdev(values) + 1e-9).to_fixed(0) }
  "{mean},{sd}"
}

fn counts(row: Cells) -> Bool { row["outlier"] == "no" and not row["doubted"].contains("f") }

fn column(rows: [Cells], name: Str) -> List<F64> { rows.filter_map(row => row[name].to_float()) }

fn of_vowel(rows: [Cells], speaker: Str, vowel: Vowel) -> List<Cells> {
  rows.filter(row => row["speaker"] == speaker and row["vowel"] == vowel.symbol)
}

test "the summary is what the measurements' CSV adds up to" (seeds: [u8; 3]) {
  judged = notebook(seeds)
  rows = rows_of(sheet.to_csv(judged, made_up_ends))
  var expected = List<Text>()
  for speaker in ["Tom", "Ines", "Pip"] {
    for vowel in Vowel.all {
      all = of_vowel(rows, speaker, vowel)
      if all.is_empty() { continue }
      good = all.filter(row => counts(row))
      pitches = column(good.filter(row => not row["doubted"].contains("pitch")), "pitch_hz")
      formants = ["f1_hz", "f2_hz", "f3_hz"].map(name => mean_and_sd(column(good, name))).join(",")
      sizes = "{good.size},{all.size - good.size}"
      expected.push(
        "{speaker},{vowel.symbol},{sizes},{formants},{pitches.size},{mean_and_sd(pitches)}"
      )
    }
  }

  expect lines_of(summary.to_csv(judged)) == expected
  expect rows.all(row => (row["counted"] == "yes") == counts(row))
}

test "each z-score is by the means of its speaker's counted rows" (seeds: [u8; 3]) {
  rows = rows_of(sheet.to_csv(notebook(seeds), made_up_ends))
  for speaker in ["Tom", "Ines", "Pip"] {
    groups = Vowel.all.map(vowel => of_vowel(rows, speaker, vowel).filter(row => counts(row)))
    own = rows.filter(row => row["speaker"] == speaker)
    if groups.any(group => group.is_empty()) {
      expect own.all(row => row["f1_z"] == "" and row["f2_z"] == "")
      continue
    }

    for (hertz, z) in [("f1_hz", "f1_z"), ("f2_hz", "f2_z")] {
      means = groups.map(group => average(column(group, hertz)))
      expect own.map(row => row[z]) == column(own, hertz).map(
        value => ((value - average(means)) / stdev(means)).to_fixed(2).replace("-0.00", "0.00")
      )
    }
  }
}

test "changing one speaker changes no other's rows" (seeds: [u8; 3], changed: Speaker, seed: u8) {
  var other_seeds = copy seeds
  other_seeds[Int(changed)] = seed
  [before, after] = [notebook(seeds), notebook(other_seeds)].map(judged => {
    (rows_of(sheet.to_csv(judged, made_up_ends)) + rows_of(summary.to_csv(judged))).filter(
      row => row["speaker"] != changed.label
    )
  }) else panic("there are two")

  expect before == after
}
