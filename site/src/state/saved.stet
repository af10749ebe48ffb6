// The notebook of accepted measurements, which the browser keeps between visits. opening.stet has
// how it's opened, and changes.stet how it's changed and undone.
import storage
import ../results/notebook { Notebook }
import ../results/vowel_space
import ./changes
import ./opening

pub const storage_key = "vowel-lab-notebook"

// The slot's own notice of a failed save can be dismissed, so the page draws one that can't.
live slot = storage.slot(
  storage_key,
  opening.salvaged,
  area: :unsent,
  shows_notice: false,
  on.outside_change: changes.end_history(),
)

pub live contents = @slot.value
pub live entries = @contents.entries
pub live in_order = @contents.in_order()
pub live tokens = vowel_space.tokens(@in_order)
pub live has_failed = @slot.has_failed

// Whether the slot has nothing that it can read, so the notebook is what was salvaged.
pub live is_stand_in = @slot.found is none

// Takes in anything that's been saved elsewhere, and that this tab hasn't heard of yet.
pub fn read_again() { @slot.read_again() }

// A slot whose last save failed doesn't take in another tab's work. Its `change` then refuses to
// save over that work, where its `set` would erase it.
pub fn save(change: pure fn(edit Notebook)) { @slot.change(change) }
