// The summary: a row of means and standard deviations for each speaker's each vowel.
import csv
import fields
import ../analysis/reading { Hertz }
import ../speech/phones { Speaker, Vowel }
import ./counting { Judged }
import ./sheet
import ./statistics { rounded_mean, rounded_sd }

// Its fields are the columns of the table and of the file, in order.
pub data Row {
  speaker: Text,
  vowel: Text,
  n: Int,
  left_out: Int,
  f1_mean: Int?,
  f1_sd: Int?,
  f2_mean: Int?,
  f2_sd: Int?,
  f3_mean: Int?,
  f3_sd: Int?,
  pitch_n: Int,
  pitch_mean: Int?,
  pitch_sd: Int?,
}

pub Row is fields.Fields
pub Row is csv.Csv

// The field with no name is the record itself.
pub const columns: List<fields.Field> = fields.blank<Row>.filter(field => field.name != "")

// The file heads a column with its field's name, and the table with this.
pub table heading(field: Str) -> Str {
  "speaker"    => "Speaker"
  "vowel"      => "Vowel"
  "n"          => "Counted"
  "left_out"   => "Left out"
  "f1_mean"    => "F1 mean"
  "f1_sd"      => "F1 SD"
  "f2_mean"    => "F2 mean"
  "f2_sd"      => "F2 SD"
  "f3_mean"    => "F3 mean"
  "f3_sd"      => "F3 SD"
  "pitch_n"    => "Pitches"
  "pitch_mean" => "Pitch mean"
  "pitch_sd"   => "Pitch SD"
  else         => panic("each field has a heading")
}

pub fn rows(judged: [Judged], speakers: [Speaker]) -> List<Row> {
  speakers.flat_map(speaker => Vowel.all.filter_map(vowel => row_for(judged, speaker, vowel)))
}

fn row_for(judged: [Judged], speaker: Speaker, vowel: Vowel) -> Row? {
  // Each measurement of the vowel is either counted or left out, and with none there's no row.
  spec size = judged.count(one => one.is_of(speaker, vowel))
  claim if result is some(row) { 0 < size == row.n + row.left_out } else { size == 0 }

  // Each figure is of the counted measurements, and of nothing else.
  spec own = counting.counted(judged, speaker, vowel)
  claim if result is some(row) {
    row.n == own.size
      and describes(row.f1_mean, row.f1_sd, own.map(one => one.token.measurement.formants.f1))
      and describes(row.f2_mean, row.f2_sd, own.map(one => one.token.measurement.formants.f2))
      and describes(row.f3_mean, row.f3_sd, own.map(one => one.token.measurement.formants.f3))
      and row.pitch_n == own.count(one => one.counted_pitch() is not none)
      and describes(row.pitch_mean, row.pitch_sd, own.filter_map(one => one.counted_pitch()))
  }

  measured = judged.count(one => one.is_of(speaker, vowel))
  if measured == 0 { return none }
  counted = counting.counted(judged, speaker, vowel)
  f1 = counted.map(one => one.token.measurement.formants.f1)
  f2 = counted.map(one => one.token.measurement.formants.f2)
  f3 = counted.map(one => one.token.measurement.formants.f3)
  pitches = counted.filter_map(one => one.counted_pitch())
  Row {
    speaker: speaker.label,
    vowel: vowel.symbol,
    n: counted.size,
    left_out: measured - counted.size,
    f1_mean: rounded_mean(f1),
    f1_sd: rounded_sd(f1),
    f2_mean: rounded_mean(f2),
    f2_sd: rounded_sd(f2),
    f3_mean: rounded_mean(f3),
    f3_sd: rounded_sd(f3),
    pitch_n: pitches.size,
    pitch_mean: rounded_mean(pitches),
    pitch_sd: rounded_sd(pitches),
  }
}

spec fn describes(mean: Int?, sd: Int?, values: [Hertz]) -> Bool {
  mean == rounded_mean(values) and sd == rounded_sd(values)
}

// The file has every speaker, whoever's chart is chosen.
pub fn to_csv(judged: [Judged]) -> Text {
  var writer = csv.Writer.for_people(',')
  writer.write_header<Row>()
  for row in rows(judged, Speaker.all) {
    writer.write_record(row) catch _ { panic("a row has only words and numbers") }
  }

  sheet.file_text(writer)
}
