// Which measurements count toward the report.
import ../analysis/measurement { Measurement }
import ../analysis/reading { Hertz }
import ../analysis/track { Quantity }
import ../speech/phones { Speaker, Vowel }
import ./vowel_space { Token }

// A measurement, with all that decides whether it counts.
pub data Judged { token: Token, doubts: List<Quantity> }

pub fn judge(tokens: [Token], doubts_about: fn(Measurement) -> List<Quantity>) -> List<Judged> {
  tokens.map(token => Judged { token, doubts: doubts_about(token.measurement) })
}

pub fn Judged.is_counted(self) -> Bool {
  claim result
    == not (@token.is_outlier() or @doubts.has(:f1) or @doubts.has(:f2) or @doubts.has(:f3))

  not @token.is_outlier() and @doubts.all(quantity => quantity == :pitch)
}

pub fn Judged.counted_pitch(self) -> Hertz? {
  // A missing or doubted pitch is never averaged in.
  claim result
    == if @is_counted() and not @doubts.has(:pitch) { @token.measurement.pitch } else { none }

  if @token.is_outlier() or not @doubts.is_empty() { return none }
  @token.measurement.pitch
}

pub fn Judged.is_of(self, speaker: Speaker, vowel: Vowel) -> Bool {
  @token.word.speaker == speaker and @token.word.syllable.vowel == vowel
}

// The measurements that stand for one speaker's vowel, in every part of the report.
pub fn counted(judged: [Judged], speaker: Speaker, vowel: Vowel) -> List<Judged> {
  claim result == judged.filter(one => {
    one.token.word.speaker == speaker
      and one.token.word.syllable.vowel == vowel
      and one.is_counted()
  })

  judged.filter(one => one.is_of(speaker, vowel) and one.is_counted())
}
