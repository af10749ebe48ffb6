// The measurements as rows, for the table and for a spreadsheet.
import csv
import fields
import ../analysis/measurement { Measurement }
import ../analysis/track { Quantity }
import ../speech/span { seconds }
import ./vowel_space { Token }

pub data Row {
  index: Int,
  word: Text,
  speaker: Text,
  vowel: Text,
  seconds: F64,
  length_ms: Int,
  pitch: Int?,
  f1: Int,
  f2: Int,
  f3: Int,
  is_outlier: Bool,
}

pub Row is fields.Fields

pub fn row_of(token: Token) -> Row {
  // A row gives the measurement's own figures, so a vowel that has no pitch isn't given one.
  claim result.index == token.word.index and result.pitch == token.measurement.pitch
  claim result.f1 == token.measurement.formants.f1
    and result.f2 == token.measurement.formants.f2
    and result.f3 == token.measurement.formants.f3

  (word, entry) = (token.word, token.measurement)
  Row {
    index: word.index,
    word: word.syllable.spelling,
    speaker: word.speaker.label,
    vowel: word.syllable.vowel.symbol,
    seconds: seconds(entry.at()),
    length_ms: entry.vowel.milliseconds(),
    pitch: entry.pitch,
    f1: entry.formants.f1,
    f2: entry.formants.f2,
    f3: entry.formants.f3,
    is_outlier: token.is_outlier(),
  }
}

// A vowel with no pitch gets an empty cell, since a zero would be averaged in.
pub fn to_csv(tokens: [Token], doubts_about: fn(Measurement) -> List<Quantity>) -> Text {
  var writer = csv.Writer.for_people(',')
  writer.write_row([
    "speaker", "word", "vowel", "time_s", "length_ms", "pitch_hz", "f1_hz", "f2_hz", "f3_hz",
    "outlier", "formants_fitted", "doubted",
  ])
  for token in tokens {
    row = row_of(token)
    pitch = row.pitch.map(hertz => "{hertz}") else ""
    writer.write_row([
      row.speaker,
      row.word,
      row.vowel,
      row.seconds.to_fixed(2),
      "{row.length_ms}",
      pitch,
      "{row.f1}",
      "{row.f2}",
      "{row.f3}",
      if row.is_outlier { "yes" } else { "no" },
      "{token.measurement.count}",
      doubts_about(token.measurement).map(quantity => quantity.name).join(" "),
    ])
  }

  // Without this mark, Excel garbles the vowels' symbols.
  "\u{feff}{writer.take_text()}"
}
