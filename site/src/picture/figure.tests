import test_tabs { BrowserTab, css, open_tab, wait }
import ../views/driving { choose_chart, download, fit, open_full, stored }

with test_tabs

// The tags in the file whose class starts this way, each with the text that follows it.
fn tags(file: Str, class: Str) -> List<Text> {
  file.replace("'", `"`)
    .split('<')
    .list()
    .filter(tag => tag.contains(" class=\"{class}"))
    .map(tag => "{tag}")
}

fn attribute(tag: Str, name: Str) -> Text {
  (tag.cut_text(" {name}=\"").1 else panic("it has no {name}")).cut('"').0
}

fn words(file: Str, class: Str) -> List<Text> {
  tags(file, class).map(tag => "{tag.cut('>').1 else ""}")
}

// What each line of the key says.
fn key_words(file: Str) -> List<Text> {
  lines = file.replace("'", `"`).lines().filter(line => line.contains(`class="key"`))
  lines.map(line => "{line.cut_text("</text>").0.cut_last('>').1 else ""}")
}

fn chart_file(tab: BrowserTab) -> Text { download(tab, "Download chart").text() }

test "the file has the page's letters and ellipses, a title and a key, in either theme" {
  set_time_limit(120s)
  tab = open_full()
  tab.click("Normalized")
  light = download(tab, "Download chart")
  tab.set_dark_mode(true)
  file = chart_file(tab)
  expect light.name == "vowel-chart.svg" and light.text() == file
  expect words(file, "title") == ["Vowels of Tom, Ines and Pip, normalized"]
  expect words(file, "axis-name") == tab.texts(css(".axis-name"))

  // One is in the key.
  expect tags(file, "token").size == 174 and tags(file, "mark hollow").size == 9 + 1
  expect tab.count(css(".sight")) == 1 and tags(file, "sight").is_empty()
  for part in [
    "Tom, a man", "Ines, a woman", "Pip, a child", "Hollow: left out", "Ringed: an outlier",
  ] {
    expect file.contains(">{part}")
  }

  for i, vowel in Vowel.all {
    (outline, letter) = (tags(file, "ellipse")[i], tags(file, "letter")[i])
    expect attribute(outline, "points")
      == tab.attribute(css(".ellipse.vowel-{vowel.name}"), "points")
    expect words(file, "letter")[i] == vowel.symbol
    for name in ["x", "y", "dx", "dy"] {
      expect attribute(letter, name) == tab.attribute(css(".letter.vowel-{vowel.name}"), name)
    }
  }

  for i, tick in words(file, "f1-tick") {
    expect attribute(tags(file, "f1-tick")[i], "y")
      == tab.attribute(css(".f1-tick", text: tick), "y")
  }

  for i, tick in words(file, "f2-tick") {
    expect attribute(tags(file, "f2-tick")[i], "x")
      == tab.attribute(css(".f2-tick", text: tick), "x")
  }
}

test "the file is whole as the page opens, and the same whatever is being looked at" {
  set_time_limit(120s)
  tab = open_full()
  choose_chart(tab, "Tom")
  (file, before) = (chart_file(tab), stored(tab))
  expect words(file, "title") == ["Vowels of Tom, in hertz"] and tags(file, "ellipse").size == 10
  tab.reload()
  expect chart_file(tab) == file
  for key in ["n", "i", "s"] { tab.press(key) }
  fit(tab, 4)
  tab.press_in(css(".plot"), "up")
  expect chart_file(tab) == file and stored(tab) == before
}

test "the file says who is omitted, and leaves them out of its title" {
  set_time_limit(120s)
  tab = open_tab("/")
  for control in ["Measure the rest", "Everyone", "Normalized"] { tab.click(control) }
  wait(300ms)
  file = chart_file(tab)
  expect words(file, "title") == ["Vowels of Tom, normalized"] and tags(file, "token").size == 58
  notes = tab.texts(css(".omitted p"))
  expect notes.size == 2 and notes.all(note => file.contains(note))
}

test "the key says that each letter is beside its vowel's median, or its mean when normalized" {
  set_time_limit(120s)
  tab = open_tab("/")
  tab.click("Measure the rest")
  in_hertz = chart_file(tab)
  tab.click("Normalized")
  normalized = chart_file(tab)
  expect in_hertz.contains(">Each letter is beside its vowel’s median.<")
  expect in_hertz.contains(">With fewer than three measurements, it’s beside the textbook value.<")
  expect normalized.contains(">Each letter is beside its vowel’s mean.<")
  expect not in_hertz.contains("vowel’s mean") and not normalized.contains("median")
}

test "one speaker's file has the textbook's outline and ellipses, and Everyone's has neither" {
  set_time_limit(120s)
  tab = open_tab("/")
  tab.click("Measure the rest")
  wait(300ms)
  (toms, dotted) = (chart_file(tab), `stroke-dasharray="2 4"`)
  expect [".mark", ".ring", ".ellipse", ".letter"].map(part => tab.count(css(part)))
    == [58, 3, 10, 10]

  // One ring is in the key.
  expect ["token", "ring", "ellipse", "letter"].map(class => tags(toms, class).size)
    == [58, 3 + 1, 10, 10]
  expect toms.contains(dotted) and tab.count(css(".textbook")) == 1
  expect key_words(toms).last() == "The dotted outline is the textbook’s."

  tab.click("Everyone")
  everyones = chart_file(tab)
  expect not everyones.contains(dotted) and not everyones.contains("The dotted outline")
  expect tags(everyones, "ellipse").is_empty() and tab.count(css(".textbook, .usual")) == 0
  letters = tags(everyones, "letter")
  expect letters.size == 30 and letters.count(tag => attribute(tag, "opacity") == "0.55") == 20
}

test "with nothing measured, the normalized file names everyone, and says what each lacks" {
  tab = open_tab("/")
  for control in ["Normalized", "Everyone"] { tab.click(control) }
  expect tab.texts(css(".outliers"))
    == ["Measure each of a speaker’s ten vowels, and their dots appear here."]
  file = chart_file(tab)
  expect words(file, "title") == ["Vowels of Tom, Ines and Pip, normalized"]
  expect tags(file, "token").is_empty() and tags(file, "letter").is_empty()
  key = key_words(file)
  expect key[key.size - 3..] == ["Tom", "Ines", "Pip"].map(
    name => "{name} can’t be normalized, and lacks all ten vowels: i ɪ ɛ æ ɑ ɔ ʊ u ʌ ɝ."
  )
}
