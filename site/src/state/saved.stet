// The notebook of accepted measurements, which the browser keeps between visits.
import json
import storage
import extra/undo
import widgets/toasts
import ../analysis/measurement { Measurement }
import ../results/notebook { Notebook }
import ../results/vowel_space

var history = undo.History<Notebook>.new(max_steps: 200)

const storage_key = "vowel-lab-notebook"

// The area `:unsent` outlasts a crash. Earlier versions of the page saved in `:local`.
fn saved_text() -> Text? {
  Storage.get(:unsent, storage_key) else Storage.get(:local, storage_key)
}

var opening_text = saved_text()

// Until the next save, this stands in for a text that's damaged or is in the old area.
live salvaged = notebook.salvage(@opening_text else "")

// Undo would erase what another tab has saved, so a change from one ends the history. The slot's
// own notice of a failed save can be dismissed, so the page draws one that can't.
live slot = storage.slot(
  storage_key,
  @salvaged,
  area: :unsent,
  shows_notice: false,
  on.outside_change: @history.clear(),
)

pub live entries = @slot.value.entries
pub live in_order = @slot.value.in_order()
pub live tokens = vowel_space.tokens(@in_order)
pub live has_failed = @slot.has_failed
pub live can_undo = @history.can_undo()
pub live can_redo = @history.can_redo()

// A tab that's open when the saved text is spoiled goes on with the notebook that it had.
pub live is_damaged =
  @slot.found is none and @opening_text is some(text) and json.try_decode<Notebook>(text) is none

// What a crash took is put back a moment after the page opens, and a save before then erases it.
pub type Opening = waiting | unchanged | recovered

pub var opening = Opening.waiting

// Stet doesn't say when that moment has passed, but it reads no file until then. Its guide doesn't
// promise this, so test/early_changes.py checks it.
task open {
  _ = await Storage.get_file(storage_key)
  @slot.read_again()
  @opening = if saved_text() == @opening_text { :unchanged } else { :recovered }
}

// Every change waits here until the notebook is open. If work has come back meanwhile, the change
// was meant for a notebook without it, and is declined.
pub fn may_change() -> Bool {
  if @opening != :waiting { return true }
  await until @opening != :waiting
  if @opening == :recovered {
    toasts.show(
      "Your saved work has just come back, so that change wasn’t made. Please try it again.",
      kind: :warning,
    )
  }

  @opening == :unchanged
}

pub action accept(entry: Measurement) {
  overlap if running

  _ = await change(notebook => notebook.accept(entry))
}

// Gives false if it's declined.
pub fn fill_in(more: List<Measurement>) -> Bool { await change(notebook => notebook.fill_in(more)) }

pub action remove(word: Int) {
  overlap if running

  _ = await change(notebook => notebook.remove(word))
}

pub fn clear() { _ = await change(notebook => notebook = Notebook()) }

fn change(make_change: pure fn(edit Notebook)) -> Bool {
  if not await may_change() { return false }
  before = newest()
  @slot.change(make_change)
  if @slot.value != before { @history.record(before) }
  true
}

pub action undo_change() {
  overlap if running

  if not await may_change() { return }
  var notebook = newest()
  if @history.undo(edit notebook) { put_back(notebook) }
}

pub action redo_change() {
  overlap if running

  if not await may_change() { return }
  var notebook = newest()
  if @history.redo(edit notebook) { put_back(notebook) }
}

// A slot whose last save failed doesn't take in another tab's work. Its `change` then refuses to
// save over that work, where its `set` would erase it.
fn put_back(earlier: Notebook) { @slot.change(notebook => notebook = earlier) }

// Another tab may have saved something that this one hasn't heard of yet, which ends the history.
fn newest() -> Notebook {
  @slot.read_again()
  @slot.value
}
