import ./phones { Vowel }
import ./span { sample_rate }

test "the recording lasts between three and four minutes" {
  expect 180 * sample_rate < length < 240 * sample_rate
}

test "the words' turns cover the recording, with no gap and no overlap" {
  expect words.size == word_count and words[0].turn.start == 0
  for i, word in words {
    expect word.index == i
    if i > 0 { expect word.turn.start == words[i - 1].turn.end }
  }
}

test "each speaker has six words for each vowel" {
  for speaker in Speaker.all {
    for vowel in Vowel.all {
      expect words_of(speaker).count(word => word.syllable.vowel == vowel) == 6
    }
  }
}

test "every sample belongs to a word's turn" {
  for word in words {
    expect word_at(word.turn.start) == word and word_at(word.turn.end - 1) == word
  }

  expect word_at(-5).index == 0 and word_at(length + 5).index == word_count - 1
}

test "a word's labels say which of its sounds are voiced" {
  heed = words[0].labels()
  expect heed.map(label => label.symbol).join("") == "hid"
  expect heed.map(label => label.is_voiced) == [false, true, true]

  whispers = words.filter(word => word.delivery == :whispered)
  expect whispers.size == 3
  expect whispers.all(word => word.labels().all(label => not label.is_voiced))
}

// A saved measurement names its word by index, and its window by sample. If the script has to
// change, give the notebook a new storage key, and then update these figures.
test "the script is the one that saved measurements refer to" {
  expect length == 3_133_920
  expect words.sum(word => word.index * (word.nucleus.start + Int(word.syllable.vowel)))
    == 33_538_152_726
}
