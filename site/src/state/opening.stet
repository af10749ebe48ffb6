// Opening the notebook. What's stored is read at once, and any damage is left out. What a crash
// took is put back a moment later, and a save before then would erase it, so changes have to wait.
import json
import widgets/toasts
import ../results/notebook { Notebook }
import ./bench
import ./saved { storage_key }

// The area `:unsent` outlasts a crash. Earlier versions of the page saved in `:local`.
fn stored_text() -> Text? {
  Storage.get(:unsent, storage_key) else Storage.get(:local, storage_key)
}

var first_text = stored_text()

// Until the next save, this stands in for a text that's damaged or is in the old area.
pub live salvaged = notebook.salvage(@first_text else "")

// A tab that's open when the saved text is spoiled goes on with the notebook that it had.
pub live is_damaged =
  saved.is_stand_in and @first_text is some(text) and json.try_decode<Notebook>(text) is none

type Stage = waiting | unchanged | recovered

var stage = Stage.waiting

task open {
  // A reload keeps the notebook, so the first word may have a measurement to return to.
  bench.go_to_word(0)

  // Stet doesn't say when a crash's work is back, but it reads no file until then. Its guide
  // doesn't promise this, so test/early_changes.py checks it.
  _ = await Storage.get_file(storage_key)
  saved.read_again()
  @stage = if stored_text() == @first_text { :unchanged } else { :recovered }

  // If the meter stayed off a measurement that has come back, an early A would replace it.
  if @stage == :recovered and bench.accepted is not none { bench.go_to_word(bench.word.index) }
}

pub type Answer = go_ahead | declined

// Holds a change until the notebook is open. If work has come back meanwhile, the change was meant
// for a notebook without it, so it's declined with a notice.
pub fn wait_or_decline() -> Answer {
  if @stage != :waiting { return :go_ahead }
  await until @stage != :waiting
  if @stage == :unchanged { return :go_ahead }
  toasts.show(
    "Your saved work has just come back, so that change wasn’t made. Please try it again.",
    kind: :warning,
  )

  :declined
}
