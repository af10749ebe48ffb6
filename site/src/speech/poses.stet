// How a word is said: what the voice and the mouth are doing at a few key moments.
import random
import ./phones { Consonant, Speaker, Vowel }
import ./span { Span, samples_per_ms }
import ./word { Word }

// The three lowest resonances of the mouth, in hertz.
pub data Shape { f1: F64, f2: F64, f3: F64 }

// `voice` and `breath` are the loudness of the two sources at the larynx, and `hiss` is the
// loudness of the noise at a narrow place in the mouth.
pub data Pose { at: Int, shape: Shape, voice: F64 = 0.0, breath: F64 = 0.0, hiss: F64 = 0.0 }

pub fn Pose.toward(self, next: Pose, at: Int) -> Pose {
  part = F64(at - @at) / F64(max(next.at - @at, 1))
  Pose {
    at,
    shape: @shape.toward(next.shape, part),
    voice: between(@voice, next.voice, part),
    breath: between(@breath, next.breath, part),
    hiss: between(@hiss, next.hiss, part),
  }
}

fn Shape.toward(self, other: Shape, part: F64) -> Shape {
  Shape {
    f1: between(@f1, other.f1, part),
    f2: between(@f2, other.f2, part),
    f3: between(@f3, other.f3, part),
  }
}

fn between(from: F64, to: F64, part: F64) -> F64 { from + (to - from) * part }

pub fn usual_shape(vowel: Vowel, speaker: Speaker) -> Shape {
  Shape {
    f1: F64(vowel.f1) * speaker.scale,
    f2: F64(vowel.f2) * speaker.scale,
    f3: F64(vowel.f3) * speaker.scale,
  }
}

// What the middle of this word's vowel is made with. Nobody says a vowel the same way twice.
pub fn target(word: Word) -> Shape {
  var rng = random.stream(1952, word.index)
  vowel = if word.delivery is :misread(said) { said } else { word.syllable.vowel }
  usual = usual_shape(vowel, word.speaker)
  Shape {
    f1: usual.f1 * (0.95 + 0.10 * rng.float()),
    f2: usual.f2 * (0.955 + 0.09 * rng.float()),
    f3: usual.f3 * (0.98 + 0.04 * rng.float()),
  }
}

// The poses of a word, in order of time, from the start of its span to the end.
pub fn poses(word: Word) -> List<Pose> {
  (onset, coda) = (word.syllable.onset, word.syllable.coda)
  vowel = target(word)
  first = edge_shape(onset, vowel, word.speaker)
  last = edge_shape(coda, vowel, word.speaker)
  (start, end) = (word.nucleus.start, word.nucleus.end)
  glide = min(ms(55), word.nucleus.size() / 3)
  fade = min(ms(12), glide)
  var all = onset_poses(onset, word.onset_span(), first)
  all.extend([
    Pose { at: start, shape: first, voice: if onset.is_voiced { 0.3 } else { 0.0 } },
    Pose { at: start + fade, shape: first.toward(vowel, 0.3), voice: 0.8 },
    Pose { at: start + glide, shape: vowel, voice: 1.0 },
    Pose { at: end - glide, shape: vowel, voice: 0.8 },
    Pose { at: end - fade, shape: last.toward(vowel, 0.3), voice: 0.6 },
    Pose { at: end, shape: last, voice: if coda.is_voiced { 0.3 } else { 0.0 } },
  ])
  all.append(coda_poses(coda, word.coda_span(), last))
  if word.delivery == :whispered { all.map(whispered) } else { all }
}

fn whispered(pose: Pose) -> Pose {
  Pose { ..pose, voice: 0.0, breath: pose.breath + 2.0 * pose.voice }
}

// Beside a consonant, the formants bend toward where the mouth closes.
fn edge_shape(consonant: Consonant, vowel: Shape, speaker: Speaker) -> Shape {
  if consonant.manner == :aspirate { return vowel }
  f2 = between(vowel.f2, consonant.place.locus * speaker.scale, 0.28)
  Shape { f1: between(vowel.f1, 220.0 * speaker.scale, 0.35), f2, f3: max(vowel.f3, f2 + 300.0) }
}

fn onset_poses(consonant: Consonant, span: Span, shape: Shape) -> List<Pose> {
  (start, end) = (span.start, span.end)
  closed = closed_shape(shape)
  match consonant.manner {
    :aspirate => [
      Pose { at: start, shape },
      Pose { at: start + ms(50), shape, breath: 0.5 },
      Pose { at: end - ms(4), shape, breath: 0.6 },
    ]
    :fricative => hiss_poses(span, shape, rise: ms(60), fall: ms(12))
    :nasal => [
      Pose { at: start, shape: closed },
      Pose { at: start + ms(20), shape: closed, voice: 0.3 },
      Pose { at: end - ms(10), shape: closed, voice: 0.4 },
    ]
    :stop if consonant.is_voiced => [
      Pose { at: start, shape: closed },
      Pose { at: start + ms(20), shape: closed, voice: 0.12 },
      Pose { at: end - ms(12), shape: closed, voice: 0.12 },
      Pose { at: end - ms(10), shape: closed, voice: 0.12, hiss: 0.8 },
    ]
    :stop => [
      Pose { at: start, shape },
      Pose { at: end - ms(76), shape },
      Pose { at: end - ms(74), shape, hiss: 1.6 },
      Pose { at: end - ms(50), shape, breath: 0.5, hiss: 0.2 },
      Pose { at: end - ms(4), shape, breath: 0.5 },
    ]
  }
}

fn coda_poses(consonant: Consonant, span: Span, shape: Shape) -> List<Pose> {
  (start, end) = (span.start, span.end)
  closed = closed_shape(shape)
  hum = if consonant.is_voiced { 0.12 } else { 0.0 }
  match consonant.manner {
    :aspirate | :fricative => hiss_poses(span, shape, rise: ms(15), fall: ms(70))
    :nasal => [
      Pose { at: start + ms(10), shape: closed, voice: 0.35 },
      Pose { at: end - ms(35), shape: closed, voice: 0.25 },
      Pose { at: end, shape: closed },
    ]
    :stop => [
      Pose { at: start + ms(10), shape: closed, voice: hum },
      Pose { at: end - ms(42), shape: closed, voice: hum / 2.0 },
      Pose { at: end - ms(40), shape, hiss: 0.8 },
      Pose { at: end - ms(22), shape, breath: 0.2, hiss: 0.15 },
      Pose { at: end, shape },
    ]
  }
}

fn hiss_poses(span: Span, shape: Shape, rise: Int, fall: Int) -> List<Pose> {
  [
    Pose { at: span.start, shape },
    Pose { at: span.start + rise, shape, hiss: 1.0 },
    Pose { at: span.end - fall, shape, hiss: 1.0 },
    Pose { at: span.end, shape },
  ]
}

// With the mouth shut, little gets out but a low murmur.
fn closed_shape(shape: Shape) -> Shape { Shape { ..shape, f1: 230.0 } }

fn ms(milliseconds: Int) -> Int { milliseconds * samples_per_ms }
