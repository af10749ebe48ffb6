import ./made_up { made_up }

test "a word has one measurement, and filling in the rest leaves it alone" {
  var notebook = Notebook()
  notebook.accept(made_up(:tom, "hid", 400, 2000))
  notebook.accept(made_up(:tom, "hid", 410, 2000))
  notebook.fill_in([made_up(:tom, "heed", 270, 2300), made_up(:tom, "hid", 999, 2000)])
  expect notebook.in_order().map(entry => entry.formants.f1) == [270, 410]
  notebook.remove(0)
  expect notebook.in_order().map(entry => entry.word) == [1]
}

test "a notebook reads back as it was saved, unless a window has left its vowel" {
  entry = made_up(:tom, "heed", 270, 2300)
  var notebook = Notebook()
  notebook.accept(entry)
  saved = json.encode(notebook)
  expect json.try_decode<Notebook>(saved) == notebook

  moved = saved.replace("\"start\":{entry.window.start}", "\"start\":{entry.vowel.start - 1}")
  expect moved != saved and json.try_decode<Notebook>(moved) is none
}
