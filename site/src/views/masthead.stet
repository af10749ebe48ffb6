import icons { Icon }
import ../state/commands
import ../state/saved
import ./icon_button { IconButton }

pub view Masthead() {
  <header class="masthead">
    <h1>"Vowel Lab"</h1>
    <p>"Find the dark bands in each vowel, measure them, and watch the chart take shape."</p>
    <div class="actions">
      <IconButton
        label="Undo"
        icon={icons.undo_2}
        disabled={not saved.can_undo}
        on.click={saved.undo_change()}
      />
      <IconButton
        label="Redo"
        icon={icons.redo_2}
        disabled={not saved.can_redo}
        on.click={saved.redo_change()}
      />
      <button class="ghost" on.click={commands.run(:help)}>
        <Icon name={icons.book_open}/>"Help"
      </button>
    </div>
  </header>
}
