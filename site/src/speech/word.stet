// One labeled syllable of the recording: a consonant, a vowel and a consonant.
import ./phones { Consonant, Speaker, Vowel }
import ./span { Span, samples_per_ms }

// A final stop ends in a puff of this length, which has no voice even if the stop does.
const release_size = 40 * samples_per_ms

// What can go wrong in a recording session. A squeak is a noise in the room, and a misread word is
// said with another vowel than the one that its label gives.
pub type Delivery = plain | clipped | whispered | creaky | squeak | misread(Vowel)

pub data Syllable { spelling: Text, onset: Consonant, vowel: Vowel, coda: Consonant }

// `nucleus` is the vowel's labeled boundaries, and the consonants fill the rest of `span`. `turn`
// adds the silence around the word, so that the words' turns cover the whole recording.
pub data Word {
  key index: Size,
  speaker: Speaker,
  syllable: Syllable,
  delivery: Delivery,
  turn: Span,
  span: Span,
  nucleus: Span,
} where turn.covers(span) and span.covers(nucleus)

pub data Label { symbol: Text, span: Span, is_voiced: Bool }

pub fn Word.onset_span(self) -> Span { Span { start: @span.start, end: @nucleus.start } }

pub fn Word.coda_span(self) -> Span { Span { start: @nucleus.end, end: @span.end } }

// The word's three sounds, in order.
pub fn Word.labels(self) -> List<Label> {
  (onset, coda) = (@syllable.onset, @syllable.coda)
  is_aloud = @delivery != :whispered
  [
    Label { symbol: onset.symbol, span: @onset_span(), is_voiced: is_aloud and onset.is_voiced },
    Label { symbol: @syllable.vowel.symbol, span: @nucleus, is_voiced: is_aloud },
    Label { symbol: coda.symbol, span: @coda_span(), is_voiced: is_aloud and coda.is_voiced },
  ]
}

// Whether the voice is on at this sample. It's off in a pause, and for the last 40 ms of a final
// stop, which is released with a puff. This is worked out apart from `labels` and `voiced_span`,
// since the claims about pitch check those against it. For the same reason, 640 (the samples in
// those 40 ms) is a bare number, and not `release_size`.
pub spec fn Word.is_voiced_at(self, at: Int) -> Bool {
  if @delivery == :whispered or at < @span.start or at >= @span.end { return false }
  if at < @nucleus.start { return @syllable.onset.is_voiced }
  if at < @nucleus.end { return true }
  @syllable.coda.is_voiced and (@syllable.coda.manner != :stop or at < @span.end - 640)
}

pub spec fn Word.is_voiced_throughout(self, start: Int, end: Int) -> Bool {
  every at in start..end { @is_voiced_at(at) }
}

// The stretch in which the vocal folds vibrate. A whisper has none.
pub fn Word.voiced_span(self) -> Span? {
  if @delivery == :whispered { return none }
  coda = @syllable.coda
  voice_end = if coda.manner == :stop { @span.end - release_size } else { @span.end }
  Span {
    start: if @syllable.onset.is_voiced { @span.start } else { @nucleus.start },
    end: if coda.is_voiced { max(voice_end, @nucleus.end) } else { @nucleus.end },
  }
}
