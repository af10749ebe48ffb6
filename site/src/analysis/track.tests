import ../speech/poses
import ../speech/script
import ../speech/synthesis
import ./pitch

// This is early in the first word's vowel.
const first_frame = 6400

fn pitch_frames(pitches: [Hertz?]) -> List<Frame> {
  List.filled_by(pitches.size, i => Frame {
    at: first_frame + i * frame_step,
    pitch: pitches[i],
    formants: none,
  })
}

test "a halved pitch is flagged going down and coming back, even across a missing frame" {
  frames = pitch_frames([120, 118, 59, 58, none, 114, 112])
  jumps = jumps_in(points(frames, :pitch), :pitch)
  expect jumps.map(jump => (jump.at() - first_frame, jump.from.value, jump.to.value))
    == [(240, 118, 59), (640, 58, 114)]

  halved = Track { word: script.words[0], frames, jumps }
  expect frames.map(frame => doubts(frame, halved).size) == [0, 0, 1, 1, 0, 0, 0]
}

test "a steady glide isn't flagged, however far it goes" {
  frames = pitch_frames([100, 120, 144, 172, 206])
  jumps = jumps_in(points(frames, :pitch), :pitch)
  glide = Track { word: script.words[0], frames, jumps }
  expect jumps.is_empty() and doubts(frames[0], glide).is_empty()
}

test "a jump is the same size upward and downward" {
  expect not is_jump(:f2, 1000, 1200) and not is_jump(:f2, 1200, 1000)
  expect is_jump(:f2, 1000, 1201) and is_jump(:f2, 1201, 1000)
}

test "each quantity may change by just its own share" {
  for (quantity, most) in [(Quantity.pitch, 250), (:f1, 260), (:f2, 240), (:f3, 230)] {
    expect not is_jump(quantity, 200, most) and is_jump(quantity, 200, most + 1)
  }
}

test "the middle of every creak and squeak is doubted, and the middle of no other vowel is" {
  samples = synthesis.recording()
  for word in script.words {
    tracked = usual_track(samples, word)
    middle = word.nucleus.middle() / frame_step * frame_step
    doubted = doubts(frame_at(samples, word, middle, word.speaker.formant_count), tracked)
    match word.delivery {
      :creaky => expect doubted == [:pitch]
      :squeak => expect doubted.has(:f1) or doubted.has(:f2)
      else => expect doubted.is_empty()
    }
  }
}

test "inside every plain vowel, the pitch is the synthesizer's, unless it's doubted" {
  samples = synthesis.recording()
  var doubted = 0
  for word in script.words.filter(word => word.delivery == :plain) {
    tracked = usual_track(samples, word)
    for frame in tracked.frames.filter(frame => word.nucleus.covers(window_around(frame.at))) {
      expect frame.formants is not none
      found = frame.pitch else panic("a plain vowel has a pitch throughout")
      given = synthesis.pitch_at(word, frame.at)
      if doubts(frame, tracked).has(:pitch) {
        doubted += 1
      } else {
        expect F64(found).is_near(given, given * 0.02)
      }
    }
  }

  expect doubted <= 3
}

test "a whisper has formants but no pitch" {
  samples = synthesis.recording()
  for word in script.words.filter(word => word.delivery == :whispered) {
    frames = usual_track(samples, word).frames
    expect points(frames, :pitch).is_empty() and points(frames, :f2).size > 10
  }
}

test "even without the labels' help, no pause in the recording has a pitch" {
  samples = synthesis.recording()
  for word in script.words {
    for start in word.span.end..word.turn.end - reading.window_size by frame_step {
      expect pitch.pitch_of(samples[start..start + reading.window_size]) is none
    }
  }
}

test "a pure tone in a voiceless consonant gets no pitch, though the same tone in the vowel does" {
  word = script.words[0]
  tone = List.filled_by(word.turn.end, i => 0.5 * (F64(i) * 0.0785398).sin())
  expect reading.pitch_in(tone, word, window_around(word.nucleus.start + 320)) == 200
  expect reading.pitch_in(tone, word, window_around(word.nucleus.start + 319)) is none
  expect reading.pitch_in(tone, word, window_around(word.span.end - 319)) is none
}

// This goes by the symbols that the student sees, and not by the table that the labels come from.
fn touches_no_voice(word: Word, start: Int, end: Int) -> Bool {
  voiceless = word.labels().filter(label => "h f s ʃ p t k".contains(label.symbol))
  release = if "b d g".contains(word.labels()[2].symbol) { 640 } else { 0 }
  word.delivery == :whispered
    or start < word.span.start
    or end > word.span.end - release
    or voiceless.any(label => start < label.span.end and label.span.start < end)
}

test "over an unbroken hum, a frame has a pitch just where its whole window is voiced" {
  hum = List.filled_by(script.length, i => 0.5 * (F64(i % 80) * 0.0785398).sin())
  for word in script.words {
    frames = usual_track(hum, word).frames
    expect frames[0].at - word.span.start < 160 and word.span.end - frames[frames.size - 1].at < 320
    for i, frame in frames {
      expect frame.at == frames[0].at + 160 * i
      expect frame.pitch
        == if touches_no_voice(word, frame.at - 320, frame.at + 320) { none } else { some(200) }
    }
  }
}

test "in the recording, no frame has a pitch where the synthesizer's voice is off" {
  samples = synthesis.recording()
  for word in script.words {
    all = poses.poses(word)
    for point in points(usual_track(samples, word).frames, :pitch) {
      expect not touches_no_voice(word, point.at - 320, point.at + 320)
      next = all.partition_point(pose => pose.at <= point.at)
      expect all[next - 1].toward(all[next], point.at).voice > 0.0
    }
  }
}

test "a dropout in a voiced vowel has no pitch, though the frames on both sides do" {
  word = script.words[0]
  var samples = synthesis.recording()
  samples[7360..8320].fill(0.0)
  pitched = points(usual_track(samples, word).frames, :pitch).map(point => point.at)
  expect pitched.has(7040) and pitched.has(8640)
  expect not pitched.any(at => 7680 <= at <= 8000)
}

test "the release of the d in \"heed\" is a puff with no voice, and is behind no pitch" {
  heed = script.words[0]
  pitched = points(usual_track(synthesis.recording(), heed).frames, :pitch)
  expect pitched.any(point => point.at > heed.nucleus.end)
  expect pitched.all(point => point.at + 320 <= heed.span.end - 640)
}

test "however many formants are fitted, a wrong one is doubted and a right one isn't" {
  set_time_limit(120s)
  samples = synthesis.recording()
  count: FormantCount = each(3..=12)
  for word in script.words.filter(word => word.delivery == :plain) {
    (tracked, usual) = (track(samples, word, count), usual_track(samples, word))
    given = poses.target(word)
    for (quantity, truth) in [
      (Quantity.f1, given.f1),
      (Quantity.f2, given.f2),
      (Quantity.f3, given.f3),
    ] {
      for frame in tracked.frames {
        value = F64(frame.value(quantity) else continue)
        is_doubted = doubts(frame, usual).has(quantity)
        ratio = max(value, truth) / min(value, truth)
        if ratio < 1.1 { expect not is_doubted }
        if ratio > 1.5 { expect is_doubted }
      }
    }
  }
}
