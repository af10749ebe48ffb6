// The notebook of accepted measurements, which the browser keeps between visits.
import json
import storage
import extra/undo
import ../analysis/measurement { Measurement }
import ../results/notebook { Notebook }
import ../results/vowel_space

var history = undo.History<Notebook>.new(max_steps: 200)

const storage_key = "vowel-lab-notebook"

// The area `:unsent` outlasts a crash. Earlier versions of the page saved in `:local`.
var opening_text = Storage.get(:unsent, storage_key) else Storage.get(:local, storage_key)

// Until the next save, this stands in for a text that's damaged or is in the old area.
live salvaged = notebook.salvage(@opening_text else "")

// Undo would erase what another tab has saved, so a change from one ends the history.
live slot = storage.slot(storage_key, @salvaged, area: :unsent, on.outside_change: @history.clear())

pub live entries = @slot.value.entries
pub live in_order = @slot.value.in_order()
pub live tokens = vowel_space.tokens(@in_order)
pub live can_undo = @history.can_undo()
pub live can_redo = @history.can_redo()

// A tab that's open when the saved text is spoiled goes on with the notebook that it had.
pub live is_damaged =
  @slot.found is none and @opening_text is some(text) and json.try_decode<Notebook>(text) is none

pub fn accept(entry: Measurement) { change(notebook => notebook.accept(entry)) }

pub fn fill_in(more: List<Measurement>) { change(notebook => notebook.fill_in(more)) }

pub fn remove(word: Int) { change(notebook => notebook.remove(word)) }

pub fn clear() { change(notebook => notebook = Notebook()) }

fn change(make_change: pure fn(edit Notebook)) {
  before = newest()
  @slot.change(make_change)
  if @slot.value != before { @history.record(before) }
}

pub fn undo_change() {
  var notebook = newest()
  if @history.undo(edit notebook) { put_back(notebook) }
}

pub fn redo_change() {
  var notebook = newest()
  if @history.redo(edit notebook) { put_back(notebook) }
}

// A slot whose last save failed doesn't take in another tab's work. Its `change` then refuses to
// save over that work, where its `set` would erase it.
fn put_back(earlier: Notebook) { @slot.change(notebook => notebook = earlier) }

// Another tab may have saved something that this one hasn't heard of yet, which ends the history.
fn newest() -> Notebook {
  @slot.read_again()
  @slot.value
}
