// The measurements as rows, for the table and for a spreadsheet.
import csv
import fields
import ../analysis/ends { Ends }
import ../analysis/measurement { Measurement }
import ../speech/phones { Speaker }
import ../speech/span { seconds }
import ./counting { Judged }
import ./normalizing { z_text }
import ./vowel_space { Position, Token }

pub data Row {
  index: Int,
  word: Text,
  speaker: Text,
  vowel: Text,
  seconds: F64,
  length_ms: Int,
  pitch: Int?,
  f1: Int,
  f2: Int,
  f3: Int,
  f2_10: Int?,
  f2_90: Int?,
  is_outlier: Bool,
}

pub Row is fields.Fields

pub fn row_of(token: Token, near_ends: Ends) -> Row {
  // A row gives the measurement's own figures, so a vowel that has no pitch isn't given one.
  claim result.index == token.word.index and result.pitch == token.measurement.pitch
  claim result.f1 == token.measurement.formants.f1
    and result.f2 == token.measurement.formants.f2
    and result.f3 == token.measurement.formants.f3
  claim result.f2_10 == near_ends.f2_10 and result.f2_90 == near_ends.f2_90

  (word, entry) = (token.word, token.measurement)
  Row {
    index: word.index,
    word: word.syllable.spelling,
    speaker: word.speaker.label,
    vowel: word.syllable.vowel.symbol,
    seconds: seconds(entry.at()),
    length_ms: entry.vowel.milliseconds(),
    pitch: entry.pitch,
    f1: entry.formants.f1,
    f2: entry.formants.f2,
    f3: entry.formants.f3,
    f2_10: near_ends.f2_10,
    f2_90: near_ends.f2_90,
    is_outlier: token.is_outlier(),
  }
}

// The CSV's columns, in order. Each one's name is its header.
type Column =
  | speaker
  | word
  | vowel
  | time_s
  | length_ms
  | pitch_hz
  | f1_hz
  | f2_hz
  | f3_hz
  | outlier
  | formants_fitted
  | doubted
  | counted
  | f1_z
  | f2_z
  | f2_10_hz
  | f2_90_hz

fn Column.cell(self, row: Row, one: Judged, z: Position?) -> Text {
  match self {
    :speaker => row.speaker
    :word => row.word
    :vowel => row.vowel
    :time_s => row.seconds.to_fixed(2)
    :length_ms => "{row.length_ms}"
    :pitch_hz => or_blank(row.pitch)
    :f1_hz => "{row.f1}"
    :f2_hz => "{row.f2}"
    :f3_hz => "{row.f3}"
    :outlier => yes_or_no(row.is_outlier)
    :formants_fitted => "{one.token.measurement.count}"
    :doubted => one.doubts.map(quantity => quantity.name).join(" ")
    :counted => yes_or_no(one.is_counted())
    :f1_z => z.map(scores => z_text(scores.f1)) else ""
    :f2_z => z.map(scores => z_text(scores.f2)) else ""
    :f2_10_hz => or_blank(row.f2_10)
    :f2_90_hz => or_blank(row.f2_90)
  }
}

pub fn to_csv(judged: [Judged], ends_of: fn(Measurement) -> Ends) -> Text {
  // A writer for people would quote each row that has a minus sign. No cell here can be a formula,
  // since each is a number or one of the page's own words.
  var writer = csv.Writer.for_programs(',')
  writer.write_row(Column.all.map(column => "{column.name}"))
  norms = Map.of(Speaker.all, speaker => (speaker, normalizing.outcome(judged, speaker)))
  for one in judged {
    row = row_of(one.token, ends_of(one.token.measurement))
    z = norms[one.token.word.speaker].norm()?.z(one.token.spot())
    writer.write_row(Column.all.map(column => column.cell(row, one, z)))
  }

  file_text(writer)
}

// Without the mark at the start, Excel garbles the vowels' symbols.
pub fn file_text(take writer: csv.Writer) -> Text { "\u{feff}{writer.take_text()}" }

// A figure that's missing gets an empty cell, since a zero would be averaged in.
fn or_blank(figure: Int?) -> Text { figure.map(number => "{number}") else "" }

fn yes_or_no(answer: Bool) -> Text {
  if answer { "yes" } else { "no" }
}
