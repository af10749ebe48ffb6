// What the page says when work couldn't be saved, or couldn't be loaded.
import ../state/opening
import ../state/saved

pub view UnsavedWarning() {
  <div class="unsaved alert danger" role="alert">
    <b>"Your latest changes couldn't be saved,"</b>
    " and will be lost when this page closes. To keep them, use Download CSV, below."
  </div>
}

// The warning may have been scrolled away, so this goes beside whatever would look saved.
pub view UnsavedBadge() {
  if saved.has_failed { <span class="badge danger">"Changes not saved"</span> }
}

pub view DamageWarning() {
  if opening.is_damaged {
    <p role="alert">
      "Some of what was saved here is damaged, or doesn’t fit this recording, so it’s been left out."
    </p>
  }
}
