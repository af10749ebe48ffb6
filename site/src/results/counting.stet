// Which measurements count toward the report.
import ../analysis/measurement { Measurement }
import ../analysis/reading { Hertz }
import ../analysis/track { Quantity }
import ./vowel_space { Token }

// A measurement, with all that decides whether it counts.
pub data Judged { token: Token, doubts: List<Quantity> }

pub fn judge(tokens: [Token], doubts_about: fn(Measurement) -> List<Quantity>) -> List<Judged> {
  tokens.map(token => Judged { token, doubts: doubts_about(token.measurement) })
}

pub fn Judged.is_counted(self) -> Bool {
  claim result
    == not (@token.is_outlier() or @doubts.has(:f1) or @doubts.has(:f2) or @doubts.has(:f3))

  not @token.is_outlier() and @doubts.all(quantity => quantity == :pitch)
}
