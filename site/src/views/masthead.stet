import icons { Icon }
import ../picture/viewport
import ../state/camera
import ../state/changes
import ../state/commands
import ../state/saved
import ./icon_button { IconButton }
import ./storage_warnings { UnsavedWarning }

pub view Masthead() {
  <header class="masthead">
    <h1>"Vowel Lab"</h1>
    if saved.has_failed {
      <UnsavedWarning/>
    } else {
      <p>"Find the dark bands in each vowel, measure them, and watch the chart take shape."</p>
    }
    <div class="actions">
      <UndoAndRedo/>
      <button class="ghost" on.click={commands.open_help()}>
        <Icon name={icons.book_open}/>"Help"
      </button>
    </div>
  </header>
}

view UndoAndRedo() {
  claim never uses viewport.Viewport.new
  claim never uses camera.set_sharpness

  <IconButton
    label="Undo"
    icon={icons.undo_2}
    disabled={not changes.can_undo}
    on.click={changes.undo_change()}
  />
  <IconButton
    label="Redo"
    icon={icons.redo_2}
    disabled={not changes.can_redo}
    on.click={changes.redo_change()}
  />
}
