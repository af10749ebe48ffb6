// The labels of the whole recording: who says which word, and when. They're worked out at build
// time from fixed seeds, so every student has the same recording.
import random
import ./phones { Consonant, Speaker }
import ./span { Span, samples_per_ms }
import ./word { Delivery, Syllable, Word }
import ./word_list

pub const word_count = 180

pub const words: List<Word> = lay_out()

// The number of samples in the recording.
pub const length: Size = words[word_count - 1].turn.end

// The word whose turn includes this sample, or the nearest one if that's outside the recording.
pub fn word_at(at: Int) -> read Word {
  words[min(words.partition_point(word => word.turn.end <= at), word_count - 1)]
}

pub fn words_in(span: Span) -> List<Word> { words.filter(word => word.turn.overlaps(span)) }

pub fn words_of(speaker: Speaker) -> List<Word> { words.filter(word => word.speaker == speaker) }

fn lay_out() -> List<Word> {
  var rng = random.new(1952), laid = List<Word>()
  for speaker in Speaker.all {
    for number, round in word_list.rounds {
      var order = copy round
      if number > 0 { rng.shuffle(edit order) }
      for place, syllable in order {
        // The speaker takes a breath at the end of each round.
        pause = if place == order.size - 1 { 1100 } else { rng.between(170, 290) }
        laid.push(next_word(laid, speaker, syllable, pause, edit rng))
      }
    }
  }

  laid
}

fn next_word(
  earlier: [Word],
  speaker: Speaker,
  syllable: Syllable,
  pause_ms: Int,
  edit rng: random.Rng,
) -> Word {
  delivery = word_list.delivery(speaker, syllable.spelling)
  turn_start = earlier.last()?.turn.end else 0
  start = turn_start + 240 * samples_per_ms
  vowel_start = start + consonant_ms(syllable.onset, edit rng) * samples_per_ms
  vowel_end = vowel_start + vowel_ms(syllable, delivery, edit rng) * samples_per_ms
  end = vowel_end + consonant_ms(syllable.coda, edit rng) * samples_per_ms
  Word {
    index: earlier.size,
    speaker,
    syllable,
    delivery,
    turn: Span { start: turn_start, end: end + pause_ms * samples_per_ms },
    span: Span { start, end },
    nucleus: Span { start: vowel_start, end: vowel_end },
  }
}

fn consonant_ms(consonant: Consonant, edit rng: random.Rng) -> Int {
  usual = match consonant.manner {
    :fricative => 170
    :stop => if consonant.is_voiced { 105 } else { 140 }
    :aspirate | :nasal => 115
  }

  usual + rng.between(-12, 12)
}

fn vowel_ms(syllable: Syllable, delivery: Delivery, edit rng: random.Rng) -> Int {
  match delivery {
    :clipped => rng.between(32, 44)
    // These are drawn out, so that there's a clean part to measure beside the spoiled one.
    :squeak | :creaky => rng.between(370, 400)
    // English vowels are shorter before a voiceless consonant.
    _ if syllable.coda.is_voiced => syllable.vowel.length + rng.between(0, 40)
    else => syllable.vowel.length - rng.between(10, 50)
  }
}
