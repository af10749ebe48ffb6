// What the measurements add up to: where each vowel lies, and which measurements stray from it.
import ../analysis/measurement { Measurement }
import ../speech/phones { Speaker, Vowel }
import ../speech/poses
import ../speech/script
import ../speech/word { Word }

// With fewer than this, one bad measurement could be the median.
pub const least_for_median = 3

// A place in the vowel space, in hertz.
pub data Spot { f1: Int, f2: Int }

// A place that needn't be whole, in hertz or in z-scores.
pub data Position { f1: F64, f2: F64 } where f1.is_finite() and f2.is_finite()

pub fn Spot.position(self) -> Position { Position { f1: F64(@f1), f2: F64(@f2) } }

// A measurement on the chart, and where that speaker's vowel usually lies.
pub data Token { word: Word, measurement: Measurement, usual: Spot }

pub fn Token.spot(self) -> Spot { spot_of(@measurement) }

pub fn Token.is_outlier(self) -> Bool { @f1_strays() or @f2_strays() }

// F1 gets more room, since a high voice's harmonics pull it about.
pub fn Token.f1_strays(self) -> Bool { differs(@spot().f1, @usual.f1, percent: 30) }

pub fn Token.f2_strays(self) -> Bool { differs(@spot().f2, @usual.f2, percent: 20) }

fn differs(a: Int, b: Int, percent: Int) -> Bool { 100 * (a - b).abs() > percent * min(a, b) }

pub fn tokens(entries: [Measurement]) -> List<Token> {
  // Each measurement lands on the chart once, outlier or not.
  claim result.size == entries.size
  claim every i in 0..entries.size { result[i].measurement == entries[i] }
  claim every i in 0..entries.size { result[i].word == script.words.get(entries[i].word) }

  entries.map(entry => token_of(entry, entries))
}

fn token_of(entry: Measurement, peers: [Measurement]) -> Token {
  claim result.measurement == entry and result.word == script.words.get(entry.word)

  word = script.words[entry.word]
  Token { word, measurement: entry, usual: usual_spot(peers, word.speaker, word.syllable.vowel) }
}

// The median of the speaker's measurements of this vowel, or the textbook's value until there are
// enough of those.
pub fn usual_spot(entries: [Measurement], speaker: Speaker, vowel: Vowel) -> Spot {
  spots = spots_of(entries, speaker, vowel)
  if spots.size < least_for_median { textbook_spot(speaker, vowel) } else { median_spot(spots) }
}

pub fn spots_of(entries: [Measurement], speaker: Speaker, vowel: Vowel) -> List<Spot> {
  peers = entries.filter(entry => {
    word = script.words[entry.word]
    word.speaker == speaker and word.syllable.vowel == vowel
  })

  peers.map(spot_of)
}

// The vowels around the edge of the vowel space, in order.
pub const rim: List<Vowel> = [:fleece, :dress, :trap, :lot, :thought, :goose]

// The medians of those of the rim's vowels that have been measured.
pub fn measured_rim(entries: [Measurement], speaker: Speaker) -> List<Spot> {
  groups = rim.map(vowel => spots_of(entries, speaker, vowel))
  groups.filter(spots => spots.size > 0).map(spots => median_spot(spots))
}

pub fn textbook_spot(speaker: Speaker, vowel: Vowel) -> Spot {
  shape = poses.usual_shape(vowel, speaker)
  Spot { f1: shape.f1.round().to_int_clamped(), f2: shape.f2.round().to_int_clamped() }
}

pub fn median_spot(spots: [Spot]) -> Spot {
  require spots.size > 0

  Spot {
    f1: averaged_median(spots.map(spot => spot.f1)),
    f2: averaged_median(spots.map(spot => spot.f2)),
  }
}

// Of an even number of values, this is halfway between the middle two, rounded down.
fn averaged_median(values: [Int]) -> Int {
  sorted = values.sorted()
  (sorted[(sorted.size - 1) / 2] + sorted[sorted.size / 2]) / 2
}

pub fn spot_of(entry: Measurement) -> Spot { Spot { f1: entry.formants.f1, f2: entry.formants.f2 } }

// The part of the vowel space that a chart shows.
pub data Extent { least: Position, most: Position }

pub fn Extent.has(self, position: Position) -> Bool {
  @least.f1 <= position.f1 <= @most.f1 and @least.f2 <= position.f2 <= @most.f2
}

// Grows to take in every position, so that no mistake falls off the chart.
pub fn Extent.grown_to(self, positions: [Position]) -> Extent {
  claim every position in positions { result.has(position) }
  claim if positions.all(position => @has(position)) { result == self }

  var least = @least, most = @most
  for position in positions {
    least = Position { f1: min(least.f1, position.f1), f2: min(least.f2, position.f2) }
    most = Position { f1: max(most.f1, position.f1), f2: max(most.f2, position.f2) }
  }

  Extent { least, most }
}
