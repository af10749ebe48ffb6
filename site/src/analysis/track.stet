// Follows the pitch and the formants through a word, and flags the sudden jumps.
//
// The claims count samples in bare numbers, so that a slip in a constant can't change them too.
// Frames are 160 apart (10 ms), and a window reaches 320 (20 ms) to each side of its frame.
import ../speech/span { Span, samples_per_ms }
import ../speech/word { Word }
import ./formants { FormantCount }
import ./reading { Formants, Hertz, window_around, window_size }

// Frames are centered on the multiples of this.
pub const frame_step = 10 * samples_per_ms

// A voice or a tongue can't change by more than `most_percent` from one frame to the next.
pub table Quantity | label: Str | most_percent: Int {
  pitch            | "Pitch"    | 25
  f1               | "F1"       | 30
  f2               | "F2"       | 20
  f3               | "F3"       | 15
}

pub data Frame { key at: Size, pitch: Hertz?, formants: Formants? }

pub fn Frame.value(self, quantity: Quantity) -> Hertz? {
  claim if quantity == :pitch { result == @pitch }

  match quantity {
    :pitch => @pitch
    :f1 => @formants?.f1
    :f2 => @formants?.f2
    :f3 => @formants?.f3
  }
}

pub data Point { key at: Size, value: Hertz }

pub fn points(frames: [Frame], quantity: Quantity) -> List<Point> {
  // A dot is drawn for each frame that has this value, and for no other.
  claim every point in result {
    any frame in frames {
      frame.at == point.at and frame.value(quantity) == point.value
    }
  }

  claim result.size == frames.count(frame => frame.value(quantity) is not none)

  frames.filter_map(frame => Point { at: frame.at, value: try frame.value(quantity) })
}

pub data Jump { quantity: Quantity, from: Point, to: Point }

pub fn Jump.at(self) -> Size { (@from.at + @to.at) / 2 }

pub type Track {
  pub readonly word: Word,
  pub readonly frames: List<Frame>,
  pub readonly jumps: List<Jump>,
}
  // However a track is made or smoothed, a frame has a pitch only if the voice is on for the 20 ms
  // on each side of it, and has formants only if all of that is inside the vowel.
  claim every frame in @frames {
    frame.pitch is none or @word.is_voiced_throughout(frame.at - 320, frame.at + 320)
  }
  claim every frame in @frames {
    frame.formants is none or @word.nucleus.start + 320 <= frame.at <= @word.nucleus.end - 320
  }

pub fn track(samples: [F64], word: Word, count: FormantCount) -> Track {
  claim result.word == word

  // Nothing fills in a pitch where `pitch_in` found none, as it does in silence.
  claim every frame in result.frames {
    frame.at >= window_size / 2
      and frame.at + window_size / 2 <= samples.size
      and frame.pitch == reading.pitch_in(samples, word, window_around(frame.at))
  }

  // A frame inside the vowel has the formants of its own window, just as a measurement there would.
  claim every frame in result.frames {
    if word.nucleus.start + 320 <= frame.at <= word.nucleus.end - 320 {
      frame.formants == reading.formants_in(samples[frame.at - 320..frame.at + 320], count)
    }
  }

  // The frames are 10 ms apart, and reach from one end of the word to the other.
  claim every i, frame in result.frames { 0 <= frame.at - word.span.start - 160 * i < 160 }

  // Each end may fall short of a frame by up to 160.
  claim 160 * result.frames.size > word.span.size() - 320

  // Each jump in each of the four quantities is among the track's, and it has no false ones.
  claim every jump in result.jumps { is_jump(jump.quantity, jump.from.value, jump.to.value) }
  claim every quantity: Quantity {
    every jump in jumps_in(points(result.frames, quantity), quantity) { result.jumps.has(jump) }
  }

  var frames = List<Frame>()
  for step in word.span.start.ceil_div(frame_step)..word.span.end / frame_step {
    frames.push(frame_at(samples, word, step * frame_step, count))
  }

  jumps = Quantity.all.flat_map(quantity => jumps_in(points(frames, quantity), quantity))
  Track { word, frames, jumps: jumps.sorted_by(jump => jump.at()) }
}

// The word's track with its speaker's own number of formants.
pub fn usual_track(samples: [F64], word: Word) -> Track {
  track(samples, word, word.speaker.formant_count)
}

pub fn frame_at(samples: [F64], word: Word, at: Size, count: FormantCount) -> Frame {
  window = window_around(at)
  formants = if word.nucleus.covers(window) {
    reading.formants_in(samples[window.start..window.end], count)
  } else {
    none
  }

  Frame { at, pitch: reading.pitch_in(samples, word, window), formants }
}

pub fn is_jump(quantity: Quantity, from: Hertz, to: Hertz) -> Bool {
  // A pitch that halves or doubles is the classic mistake, and a slow drift is never one.
  claim if to >= 2 * from or from >= 2 * to { result }
  claim if 10 * (to - from).abs() <= min(from, to) { not result }

  100 * (to - from).abs() > quantity.most_percent * min(from, to)
}

// Neighbors are compared even across a frame that has no value, since a tracker often loses its
// way for a moment just as it jumps.
fn jumps_in(points: [Point], quantity: Quantity) -> List<Jump> {
  // Every jump between neighbors is found, and nothing else is.
  claim every i in 1..points.size {
    result.has(Jump { quantity, from: points[i - 1], to: points[i] })
      or not is_jump(quantity, points[i - 1].value, points[i].value)
  }

  claim every jump in result {
    is_jump(quantity, jump.from.value, jump.to.value)
      and (any i in 1..points.size {
        jump == Jump { quantity, from: points[i - 1], to: points[i] }
      })
  }

  var jumps = List<Jump>()
  for i in 1..points.size {
    (from, to) = (points[i - 1], points[i])
    if is_jump(quantity, from.value, to.value) { jumps.push(Jump { quantity, from, to }) }
  }

  jumps
}

pub fn Track.has_jump_in(self, quantity: Quantity) -> Bool {
  @jumps.any(jump => jump.quantity == quantity)
}

// Of an even number of values, this is the higher of the middle two, so it's always one of them.
fn upper_median(values: [Hertz]) -> Hertz? {
  claim (result is none) == values.is_empty()
  claim if result is some(middle) {
    values.has(middle)
      and 2 * values.count(value => value < middle) <= values.size
      and 2 * values.count(value => value > middle) < values.size
  }

  values.sorted().get(values.size / 2)
}

fn Track.values(self, quantity: Quantity) -> List<Hertz> {
  @frames.filter_map(frame => frame.value(quantity))
}

// The frame's quantities that are probably mistracked, since they're a jump away from where they
// spend most of `usual`. That's the word's `usual_track`, since with another number of formants,
// all of a track may be wrong. The pitch is the same with any number.
pub fn doubts(frame: Frame, usual: Track) -> List<Quantity> {
  // A formant is doubted just when it's a jump away from its median. A pitch also has to jump.
  claim every quantity: Quantity {
    if frame.value(quantity) is some(value)
        and upper_median(usual.values(quantity)) is some(middle) {
      result.has(quantity)
        == (is_jump(quantity, middle, value) and (quantity != :pitch or usual.has_jump_in(:pitch)))
    } else {
      not result.has(quantity)
    }
  }

  // A formant that's double or half of all that the word usually has never passes for a good one.
  claim every quantity: Quantity {
    if quantity != :pitch and frame.value(quantity) is some(value) {
      result.has(quantity)
        or usual.values(quantity).is_empty()
        or usual.values(quantity).any(other => value < 2 * other and other < 2 * value)
    }
  }

  Quantity.all.filter(quantity => {
    value = frame.value(quantity) else return false
    middle = upper_median(usual.values(quantity)) else return false
    is_jump(quantity, middle, value) and (quantity != :pitch or usual.has_jump_in(:pitch))
  })
}
