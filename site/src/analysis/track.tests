import ../speech/script
import ../speech/synthesis
import ./pitch

fn usual_track(samples: [F64], word: Word) -> Track {
  track(samples, word, word.speaker.formant_count)
}

fn pitch_frames(pitches: [Hertz?]) -> List<Frame> {
  List.filled_by(pitches.size, i => Frame { at: i * frame_step, pitch: pitches[i], formants: none })
}

test "a halved pitch is flagged going down and coming back, even across a missing frame" {
  frames = pitch_frames([120, 118, 59, 58, none, 114, 112])
  jumps = jumps_in(points(frames, :pitch), :pitch)
  expect jumps.map(jump => (jump.at(), jump.from.value, jump.to.value))
    == [(240, 118, 59), (640, 58, 114)]

  halved = Track { frames, jumps }
  expect frames.map(frame => halved.doubts_at(frame.at).size) == [0, 0, 1, 1, 0, 0, 0]
}

test "a steady glide isn't flagged, however far it goes" {
  frames = pitch_frames([100, 120, 144, 172, 206])
  jumps = jumps_in(points(frames, :pitch), :pitch)
  expect jumps.is_empty() and Track { frames, jumps }.doubts_at(0).is_empty()
}

test "a jump is the same size upward and downward" {
  expect not is_jump(:f2, 1000, 1200) and not is_jump(:f2, 1200, 1000)
  expect is_jump(:f2, 1000, 1201) and is_jump(:f2, 1201, 1000)
}

test "the middle of every creak and squeak is doubted, and the middle of no other vowel is" {
  samples = synthesis.recording()
  for word in script.words {
    doubts = usual_track(samples, word).doubts_at(word.nucleus.middle() / frame_step * frame_step)
    match word.delivery {
      :creaky => expect doubts == [:pitch]
      :squeak => expect doubts.has(:f1) or doubts.has(:f2)
      else => expect doubts.is_empty()
    }
  }
}

test "inside every plain vowel, the pitch is the synthesizer's, unless it's doubted" {
  samples = synthesis.recording()
  var doubted = 0
  for word in script.words.filter(word => word.delivery == :plain) {
    tracked = usual_track(samples, word)
    for frame in tracked.frames.filter(frame => word.nucleus.covers(window_around(frame.at))) {
      expect frame.formants is not none
      found = frame.pitch else panic("a plain vowel has a pitch throughout")
      given = synthesis.pitch_at(word, frame.at)
      if tracked.doubts_at(frame.at).has(:pitch) {
        doubted += 1
      } else {
        expect F64(found).is_near(given, given * 0.02)
      }
    }
  }

  expect doubted <= 3
}

test "a whisper has formants but no pitch" {
  samples = synthesis.recording()
  for word in script.words.filter(word => word.delivery == :whispered) {
    frames = usual_track(samples, word).frames
    expect points(frames, :pitch).is_empty() and points(frames, :f2).size > 10
  }
}

test "even without the labels' help, no pause in the recording has a pitch" {
  samples = synthesis.recording()
  for word in script.words {
    for start in word.span.end..word.turn.end - reading.window_size by frame_step {
      expect pitch.pitch_of(samples[start..start + reading.window_size]) is none
    }
  }
}

test "a pure tone in a voiceless consonant gets no pitch, though the same tone in the vowel does" {
  word = script.words[0]
  tone = List.filled_by(word.turn.end, i => 0.5 * (F64(i) * 0.0785398).sin())
  expect reading.pitch_in(tone, word, window_around(word.nucleus.start + 320)) == 200
  expect reading.pitch_in(tone, word, window_around(word.nucleus.start + 319)) is none
  expect reading.pitch_in(tone, word, window_around(word.span.end - 319)) is none
}
