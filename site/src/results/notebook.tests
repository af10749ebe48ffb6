import ../speech/synthesis
import ./made_up { made_up, word_of }

test "a word has one measurement, and filling in the rest leaves it alone" {
  var notebook = Notebook()
  notebook.accept(made_up(:tom, "hid", 400, 2000))
  notebook.accept(made_up(:tom, "hid", 410, 2000))
  notebook.fill_in([made_up(:tom, "heed", 270, 2300), made_up(:tom, "hid", 999, 2000)])
  expect notebook.in_order().map(entry => entry.formants.f1) == [270, 410]
  notebook.remove(0)
  expect notebook.in_order().map(entry => entry.word) == [1]
}

test "a notebook reads back as it was saved, unless a window has left its vowel" {
  entry = made_up(:tom, "heed", 270, 2300)
  var notebook = Notebook()
  notebook.accept(entry)
  saved = json.encode(notebook)
  expect json.try_decode<Notebook>(saved) == notebook

  moved = saved.replace("\"start\":{entry.window.start}", "\"start\":{entry.vowel.start - 1}")
  expect moved != saved and json.try_decode<Notebook>(moved) is none
}

// The first version of the page saved this, for Tom's "heed" and his whispered "shoot".
const first_version: Text = `{"entries":[[0,{"word":0,"vowel":{"start":5536,"end":10240},`
  + `"window":{"start":7520,"end":8160},"count":8,"pitch":114,`
  + `"formants":{"f1":305,"f2":2209,"f3":2959}}],`
  + `[34,{"word":34,"vowel":{"start":593216,"end":597120},`
  + `"window":{"start":594880,"end":595520},"count":8,`
  + `"formants":{"f1":278,"f2":898,"f3":2230}}]]}`

fn loads_with(part: Str, edited: Str) -> Bool {
  if not first_version.contains(part) { panic("there's nothing to edit") }
  json.try_decode<Notebook>(first_version.replace(part, edited)) is not none
}

test "what the first version saved still loads, and is what measuring gives today" {
  notebook = json.try_decode<Notebook>(first_version) else panic("it doesn't load")
  samples = synthesis.recording()
  expect notebook.in_order().map(entry => entry.word) == [0, word_of(:tom, "shoot").index]
  for entry in notebook.in_order() {
    expect measurement.at_midpoint(samples, script.words[entry.word]) == entry
  }
}

test "a measurement of one word doesn't load as any other's" {
  var notebook = Notebook()
  notebook.accept(made_up(:tom, "heed", 270, 2300))
  for index in -1..=word_count {
    text = json.encode(notebook).replace(`[0,{"word":0,`, "[{index},\{\"word\":{index},")
    expect (json.try_decode<Notebook>(text) is not none) == (index == 0)
  }
}

test loads_with {
  // A window may be on any frame of its vowel, and a voiced vowel needn't have a pitch.
  `"start":7520,"end":8160`, `"start":7680,"end":8320` => true
  `"pitch":114,`, ""                                   => true
  // The boundaries are the labels' own.
  `"start":5536`, `"start":5535`                       => false
  `"end":10240`, `"end":10241`                         => false
  // The window is 40 ms long, and is on a frame.
  `"end":8160`, `"end":7520`                           => false
  `"start":7520,"end":8160`, `"start":7521,"end":8161` => false
  // A whisper has no pitch.
  `"formants":{"f1":278`, `"pitch":114,"formants":{"f1":278` => false
  // An entry is filed under its own word.
  `[0,`, `[1,`                                         => false
}

test "every vowel's measurement loads again, from either edge of the vowel" {
  samples = synthesis.recording()
  at = each(0, script.length)
  var notebook = Notebook()
  for word in script.words.filter(word => word.delivery != :clipped) {
    notebook.accept(measurement.measure(samples, word, at, word.speaker.formant_count))
  }

  expect notebook.entries.size == 174
  expect json.try_decode<Notebook>(json.encode(notebook)) == notebook
}

type Damage =
  | misfiled
  | off_the_script
  | moved
  | mistyped
  | out_of_range
  | incomplete
  | not_an_entry

fn entry_text(entry: Measurement, damage: Damage?) -> Text {
  (word, body) = (entry.word, json.encode(entry))
  kind = damage else return "[{word},{body}]"
  match kind {
    :misfiled => "[{word + 1},{body}]"
    :off_the_script => "[900,{body.replace("\"word\":{word},", "\"word\":900,")}]"
    :moved => "[{word},{body.replace("\"start\":{entry.window.start}", "\"start\":0")}]"
    :mistyped => "[{word},{body.replace(`"count":8`, `"count":"8"`)}]"
    :out_of_range => "[{word},{body.replace(`"f3":4000`, `"f3":0`)}]"
    :incomplete => "[{word},{body.replace(`"formants"`, `"peaks"`)}]"
    :not_an_entry => "null"
  }
}

test "whichever entries are damaged, just the others are salvaged" (damages: [Damage?; 10]) {
  var texts = List<Text>(), sound = List<Measurement>()
  for i, damage in damages {
    entry = made_up(:tom, script.words[i].syllable.spelling, 300 + i, 2000)
    texts.push(entry_text(entry, damage))
    if damage is none { sound.push(entry) }
  }

  expect salvage("\{\"entries\":[{texts.join(",")}]}").in_order() == sound
}

expect salvage(each("", "[]", `{"entries":7}`, `{"entries":[[0,`)).entries.is_empty()
