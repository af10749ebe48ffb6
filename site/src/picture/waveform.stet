// The waveform, as the outline of its highest and lowest samples.
import ../speech/span { Span }

// An SVG path that's `columns` wide, and reaches from -100 at the top to 100 at the bottom.
pub fn outline(samples: [F64], span: Span, columns: Size) -> Text {
  var upper = List<Text>(), lower = List<Text>()
  for column in 0..columns {
    start = span.start + span.size() * column / columns
    end = span.start + span.size() * (column + 1) / columns
    (lowest, highest) = extremes(samples[start..end])
    upper.push("{column}.5,{height(highest)}")
    lower.push("{column}.5,{height(lowest)}")
  }

  "M{(upper + lower.reversed()).join(" ")}Z"
}

fn extremes(samples: [F64]) -> (F64, F64) {
  var lowest = samples[0], highest = samples[0]
  for sample in samples {
    if sample < lowest { lowest = sample }
    if sample > highest { highest = sample }
  }

  (lowest, highest)
}

fn height(sample: F64) -> Int { (-100.0 * sample).round().to_int_clamped(-100, 100) }

expect outline([0.9, 0.5, -0.25, 0.1, 0.2, 0.9], Span { start: 1, end: 5 }, 2)
  == "M0.5,-50 1.5,-20 1.5,-10 0.5,25Z"
