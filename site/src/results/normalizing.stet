// Puts the speakers on one scale, by how far each formant is from the middle of their own vowels.
import ../analysis/reading { Hertz }
import ../speech/phones { Speaker, Vowel }
import ./counting { Judged }
import ./spread
import ./vowel_space { Position, Spot }

// The mean and the SD of a speaker's ten vowel means, in hertz.
pub data Norm { mean: Position, sd: Position }

pub type Obstacle = lacks(List<Vowel>) | no_spread

pub type Outcome = ready(Norm) | blocked(Obstacle)

pub fn outcome(judged: [Judged], speaker: Speaker) -> Outcome {
  missing = Vowel.all.filter(vowel => counting.counted(judged, speaker, vowel).is_empty())
  if not missing.is_empty() { return :blocked(:lacks(missing)) }
  means = Vowel.all.map(vowel => mean_of(counting.counted(judged, speaker, vowel)))

  // The means are compared, since rounding can give ten equal ones an SD that's just above zero.
  if means.all(mean => mean.f1 == means[0].f1) or means.all(mean => mean.f2 == means[0].f2) {
    return :blocked(:no_spread)
  }

  :ready(Norm { mean: spread.mean(means), sd: spread.sd(means) })
}

fn mean_of(counted: [Judged]) -> Position {
  spread.mean(counted.map(one => one.token.spot().position()))
}

pub fn Outcome.norm(self) -> Norm? {
  if self is :ready(norm) { norm } else { none }
}

pub fn Norm.z(self, spot: Spot) -> Position {
  Position { f1: (F64(spot.f1) - @mean.f1) / @sd.f1, f2: (F64(spot.f2) - @mean.f2) / @sd.f2 }
}

// Far enough out, z-scores stand for no frequency that a voice could have.
pub fn Norm.spot_at(self, z: Position) -> Spot? {
  Spot { f1: try hertz(@mean.f1 + z.f1 * @sd.f1), f2: try hertz(@mean.f2 + z.f2 * @sd.f2) }
}

fn hertz(frequency: F64) -> Hertz? { Hertz.of(try frequency.round().to_int()) }

pub fn z_text(z: F64) -> Text {
  text = z.to_fixed(2)
  if text == "-0.00" { "0.00" } else { text }
}
