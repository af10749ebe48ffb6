// The student's six changes to the notebook. Each is an action, since it may have to wait, and each
// is made by `make`.
import extra/undo
import widgets/dialog
import widgets/toasts
import ../analysis/measurement { Measurement }
import ../results/notebook { Notebook }
import ../speech/word { Word }
import ./bench
import ./opening
import ./recording
import ./saved

type Change = accept(Measurement) | fill_in(List<Measurement>) | remove(Int) | clear | undo | redo

var history = undo.History<Notebook>.new(max_steps: 200)

pub live can_undo = @history.can_undo()
pub live can_redo = @history.can_redo()

// Undo would erase what another tab has saved, so a change from one ends the history.
pub fn end_history() { @history.clear() }

// Accepts what the meter reads now, and not what it may read after the wait.
pub action accept() {
  overlap if running

  if bench.found is some(found) { await make(:accept(found)) }
}

pub action measure_the_rest(words: List<Word>) {
  skip if running

  left = words.filter(word => not saved.entries.has(word.index))
  await make(:fill_in(left.filter_map(word => measurement.at_midpoint(recording.samples, word))))
}

pub action remove(word: Int) {
  overlap if running

  await make(:remove(word))
}

pub action start_over() {
  skip if running

  await make(:clear)
}

pub action undo_change() {
  overlap if running

  await make(:undo)
}

pub action redo_change() {
  overlap if running

  await make(:redo)
}

fn make(change: Change) {
  if (await opening.wait_or_decline()) == :declined { return }
  match change {
    :accept(entry) => save_undoably(notebook => notebook.accept(entry))
    :fill_in(found) => fill_in(found)
    :remove(word) => save_undoably(notebook => notebook.remove(word))
    :clear => if await ask_to_clear() { clear() }
    :undo | :redo => retrace(is_undo: change == :undo)
  }
}

fn fill_in(found: List<Measurement>) {
  save_undoably(notebook => notebook.fill_in(found))
  toasts.show(
    "Measured {found.size.with_noun("vowel", "vowels")} at the midpoint, unchecked. Now look over the outliers."
  )
}

fn ask_to_clear() -> Bool {
  question = "Remove all {saved.entries.size.with_noun("measurement", "measurements")}?"
  await dialog.confirm(question, accept: "Remove all", is_destructive: true)
}

fn clear() { save_undoably(notebook => notebook = Notebook()) }

fn save_undoably(change: pure fn(edit Notebook)) {
  before = newest()
  saved.save(change)
  if saved.contents != before { @history.record(before) }
}

fn retrace(is_undo: Bool) {
  var other = newest()
  has_step = if is_undo { @history.undo(edit other) } else { @history.redo(edit other) }
  if has_step { saved.save(notebook => notebook = copy other) }
}

// Another tab may have saved something that this one hasn't heard of yet, which ends the history.
fn newest() -> Notebook {
  saved.read_again()
  saved.contents
}
