// The measurements that the student has accepted, at most one for each word.
import json { Json }
import ../analysis/measurement { Measurement }
import ../speech/script { word_count }

pub type Notebook { pub readonly entries: Map<Int, Measurement> }
  claim every word, entry in @entries { entry.word == word and 0 <= word < word_count }
  // What's saved may have been edited, so this is also tested as it's loaded.
  claim every word, entry in @entries { entry.agrees_with(script.words[word]) }

pub Notebook is Json

pub fn Notebook.new() -> Notebook { Notebook { entries: Map() } }

// Replaces the word's earlier measurement, if it has one.
pub fn Notebook.accept(edit self, entry: Measurement) {
  require entry.word < word_count and entry.agrees_with(script.words[entry.word])

  claim @entries.get(entry.word) == entry
  claim every word: Int {
    word == entry.word or @entries.get(word) == old @entries.get(word)
  }

  @entries[entry.word] = entry
}

// Adds the measurements of words that have none, so the student's own choices are never replaced.
pub fn Notebook.fill_in(edit self, entries: [Measurement]) {
  require every entry in entries {
    entry.word < word_count and entry.agrees_with(script.words[entry.word])
  }

  claim every word, entry in old @entries { @entries.get(word) == entry }
  claim every entry in entries { @entries.has(entry.word) }
  claim every word, entry in @entries { (old @entries).has(word) or entries.has(entry) }

  for entry in entries {
    if not @entries.has(entry.word) { @entries[entry.word] = entry }
  }
}

pub fn Notebook.remove(edit self, word: Int) {
  claim not @entries.has(word)
  claim every other: Int {
    other == word or @entries.get(other) == old @entries.get(other)
  }

  _ = @entries.swap_remove(word)
}

// In the order of the recording.
pub fn Notebook.in_order(self) -> List<Measurement> {
  claim is_permutation(result, @entries.values())

  @entries.values().sorted_by(entry => entry.word)
}

data Unchecked is Json { entries: List<json.RawJson> }

// The entries of a saved notebook that are sound. Each is read as a notebook of its own, so that it
// meets the same checks, and a damaged one takes no other with it.
pub fn salvage(text: Str) -> Notebook {
  unchecked = json.try_decode<Unchecked>(text) else return Notebook()
  var notebook = Notebook()
  for entry in unchecked.entries {
    alone = json.try_decode<Notebook>(json.fill(`{"entries":[?]}`, entry)) else continue
    notebook.fill_in(alone.entries.values())
  }

  notebook
}

// However a measurement got into a notebook, it keeps the rules by the recording's own labels.
pub proof fn keeps_to_the_labels(notebook: Notebook, index: Int, entry: Measurement) {
  require notebook.entries.get(index) == entry

  claim script.words[index].nucleus.start
    <= entry.window.start
    < entry.window.end
    <= script.words[index].nucleus.end

  // 800 samples are 50 ms. The number is bare, so that a slip in a constant can't change it too.
  claim script.words[index].nucleus.end - script.words[index].nucleus.start >= 800
  claim entry.pitch is none
    or script.words[index].is_voiced_throughout(entry.window.start, entry.window.end)
}
