// What the page says for as long as it shows work that couldn't be saved.
import ../state/saved

pub view UnsavedWarning() {
  <div class="unsaved alert danger" role="alert">
    <b>"Your latest changes couldn't be saved,"</b>
    " and will be lost when this page closes. To keep them, use Download CSV, below."
  </div>
}

// The warning may have been scrolled away, so this goes beside whatever would look saved.
pub view UnsavedBadge() {
  if saved.has_failed { <span class="badge danger">"Changes not saved"</span> }
}
