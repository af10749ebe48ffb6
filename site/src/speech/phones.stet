// The speech sounds in the recording, and the people who say them.

// The formants are Peterson and Barney's averages for American men (1952), in hertz. The length
// is in milliseconds, for a word that's read from a list.
pub table Vowel | symbol: Str | f1: Int | f2: Int | f3: Int | length: Int {
  fleece        | "i"         | 270     | 2290    | 3010    | 290
  kit           | "ɪ"         | 390     | 1990    | 2550    | 220
  dress         | "ɛ"         | 530     | 1840    | 2480    | 230
  trap          | "æ"         | 660     | 1720    | 2410    | 320
  lot           | "ɑ"         | 730     | 1090    | 2440    | 310
  thought       | "ɔ"         | 570     | 840     | 2410    | 320
  foot          | "ʊ"         | 440     | 1020    | 2240    | 220
  goose         | "u"         | 300     | 870     | 2240    | 290
  strut         | "ʌ"         | 640     | 1190    | 2390    | 220
  nurse         | "ɝ"         | 490     | 1350    | 1690    | 300
}

pub type Manner = aspirate | fricative | stop | nasal

// `locus` is where F2 points as the mouth closes, and `hiss` is the center of the noise there.
pub table Place | locus: F64 | hiss: F64 | hiss_width: F64 | loudness: F64 {
  lips          | 900.0      | 1500.0    | 5000.0          | 0.25
  ridge         | 1750.0     | 5400.0    | 1500.0          | 1.0
  palate        | 1950.0     | 3000.0    | 1100.0          | 1.0
  velum         | 2000.0     | 2100.0    | 600.0           | 0.8
  glottis       | 1500.0     | 1500.0    | 5000.0          | 0.0
}

pub table Consonant | symbol: Str | manner: Manner | place: Place | is_voiced: Bool {
  h                 | "h"         | :aspirate      | :glottis     | false
  f                 | "f"         | :fricative     | :lips        | false
  s                 | "s"         | :fricative     | :ridge       | false
  sh                | "ʃ"         | :fricative     | :palate      | false
  p                 | "p"         | :stop          | :lips        | false
  t                 | "t"         | :stop          | :ridge       | false
  k                 | "k"         | :stop          | :velum       | false
  b                 | "b"         | :stop          | :lips        | true
  d                 | "d"         | :stop          | :ridge       | true
  g                 | "g"         | :stop          | :velum       | true
  m                 | "m"         | :nasal         | :lips        | true
  n                 | "n"         | :nasal         | :ridge       | true
}

// A shorter vocal tract raises every formant by the same `scale`, so fewer of them fit under the
// recording's limit of 8 kHz.
pub table Speaker | label: Str | kind: Str | pitch: F64 | scale: F64 | formant_count: Int {
  tom             | "Tom"      | "man"     | 118.0      | 1.0        | 8
  ines            | "Ines"     | "woman"   | 195.0      | 1.16       | 7
  pip             | "Pip"      | "child"   | 245.0      | 1.33       | 6
}
