// F2 near each end of a measured vowel, where it bends toward the consonant.
//
// The claims count samples in bare numbers, so that a slip in a constant can't change them too.
// Frames are 160 apart (10 ms), and a window is 640 long (40 ms), which is 320 on each side.
import ../speech/span { Span, samples_per_ms }
import ../speech/word { Word }
import ./formants { FormantCount }
import ./measurement { Measurement, shortest_vowel_ms }
import ./reading { Hertz }

// A figure is none if its window has no three formants.
pub data Ends { f2_10: Hertz?, f2_90: Hertz? }

pub fn ends_of(samples: [F64], entry: Measurement) -> Ends {
  require entry.vowel.end <= samples.size

  Ends {
    f2_10: f2_in(samples, window_at(entry.vowel, 10), entry.count),
    f2_90: f2_in(samples, window_at(entry.vowel, 90), entry.count),
  }
}

fn window_at(vowel: Span, percent: Int) -> Span {
  require vowel.size() >= shortest_vowel_ms * samples_per_ms and 0 <= percent <= 100

  // It never takes in any of a consonant, however short the vowel is.
  claim vowel.covers(result) and result.size() == 640 and result.middle() % 160 == 0

  // No frame that has room for a window is nearer to the exact moment, and a tie goes to the later.
  // The distances are in hundredths of a sample.
  spec moment = 100 * vowel.start + percent * vowel.size()
  spec distance = (100 * result.middle() - moment).abs()
  claim every other in vowel.start + 320..=vowel.end - 320 {
    other % 160 != 0
      or distance < (100 * other - moment).abs()
      or (distance == (100 * other - moment).abs() and other <= result.middle())
  }

  measurement.window_near(vowel, vowel.start + vowel.size() * percent / 100)
    else panic("a vowel of that length has a window")
}

fn f2_in(samples: [F64], window: Span, count: FormantCount) -> Hertz? {
  reading.formants_in(samples[window.start..window.end], count)?.f2
}

// Two recordings that agree inside a vowel give the same figures, whatever is outside it.
pub proof fn use_only_the_vowel(one: [F64], other: [F64], entry: Measurement) {
  require entry.vowel.end <= one.size and entry.vowel.end <= other.size
  require every i in entry.vowel.start..entry.vowel.end { identical(one[i], other[i]) }

  claim ends_of(one, entry) == ends_of(other, entry)
}

// Each figure is the F2 that the meter gives at that moment with the measurement's number of
// formants, wherever the measurement's own window is. It's none just if the meter has no reading.
pub proof fn are_what_the_meter_reads(samples: [F64], word: Word, entry: Measurement) {
  require entry.vowel == word.nucleus and word.nucleus.end <= samples.size

  claim ends_of(samples, entry).f2_10
    == f2_by_hand(samples, word, word.nucleus.start + word.nucleus.size() / 10, entry.count)
  claim ends_of(samples, entry).f2_90
    == f2_by_hand(samples, word, word.nucleus.start + word.nucleus.size() * 9 / 10, entry.count)
}

spec fn f2_by_hand(samples: [F64], word: Word, at: Int, count: FormantCount) -> Hertz? {
  :measured(found) = measurement.outcome(samples, word, at, count) else return none
  found.formants.f2
}
