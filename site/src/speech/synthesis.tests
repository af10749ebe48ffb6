import ../analysis/formants

fn loudest(samples: [F64], start: Int, end: Int) -> F64 {
  samples[start..end].map(sample => sample.abs()).max() else 0.0
}

test "every vowel is loud but not clipped, and between the words there's only room noise" {
  samples = recording()
  expect samples.size == script.length
  for word in script.words {
    expect loudest(samples, word.nucleus.start, word.nucleus.end) > 0.1
    expect loudest(samples, word.span.start, word.span.end) < 1.0
    expect loudest(samples, word.turn.start, word.span.start) <= room_noise
    expect loudest(samples, word.span.end, word.turn.end) <= room_noise
  }
}

test "a word's poses run in order over its whole span" {
  for word in script.words {
    times = poses.poses(word).map(pose => pose.at)
    expect times == times.sorted()
    expect times.first() == word.span.start and times.last() == word.span.end
  }
}

test "the voice is off throughout every sound that's labeled voiceless" {
  for word in script.words {
    for label in word.labels().filter(label => not label.is_voiced) {
      for pose in poses.poses(word) {
        if label.span.start <= pose.at <= label.span.end { expect pose.voice == 0.0 }
      }
    }
  }
}

test "a word sounds the same each time that it's made" {
  expect say(script.words[7]) == say(script.words[7])
}

test "a lone vowel has the formants that were asked for" {
  sound = lone_vowel(:tom, 450.0, 1650.0)
  found = formants.formants_of(sound[3680..4320], 8)
  expect found[0].is_near(450.0, 30.0) and found[1].is_near(1650.0, 30.0)
}

test "no place on a chart makes a sound that's too loud" {
  sound = lone_vowel(each(Speaker.all), each(150.0, 1500.0, 7900.0), each(150.0, 1500.0, 7900.0))
  expect sound.all(sample => sample.abs() < 0.61)
}

test "the synthesizer's voice is on for just the stretch of each word that counts as voiced" {
  for word in script.words {
    all = poses.poses(word)
    voiced = word.voiced_span()
    for at in word.span.start..word.span.end {
      next = all.partition_point(pose => pose.at <= at)

      // The voice swells from nothing, so it's still 0 at the stretch's first sample.
      is_inside = voiced is some(span) and span.start < at < span.end
      expect (all[next - 1].toward(all[next], at).voice > 0.0) == is_inside
    }
  }
}
