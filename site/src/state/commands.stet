// What the keyboard can do. The help sheet is drawn from the same table.
import widgets/shortcuts { Keys }
import ../analysis/track
import ../picture/viewport
import ./bench
import ./camera
import ./changes
import ./player
import ./space_key

pub table Command | label: Str                 | keys: Keys {
  accept          | "Accept the measurement"   | "a"
  next_word       | "Next word"                | "n"
  previous_word   | "Previous word"            | "p"
  next_flag       | "Next flag"                | "f"
  later           | "Move the window later"    | "right"
  earlier         | "Move the window earlier"  | "left"
  hear_word       | "Hear the word"            | "h"
  play            | "Play or stop"             | "space"
  zoom_in         | "Zoom in"                  | "i"
  zoom_out        | "Zoom out"                 | "o"
  show_all        | "Show the whole recording" | "0"
  scroll_later    | "Scroll later"             | "shift+right"
  scroll_earlier  | "Scroll earlier"           | "shift+left"
  sharpness       | "Switch the sharpness"     | "s"
  undo            | "Undo"                     | "mod+z"
  redo            | "Redo"                     | "mod+shift+z"
  help            | "Help"                     | "?"
}

pub const all: List<shortcuts.Command<Command>> =
  Command.all.map(id => shortcuts.Command { id, label: id.label, keys: id.keys })

var listener = shortcuts.Listener()
pub var shows_help = false

pub fn open_help() { @shows_help = true }

pub fn close_help() { @shows_help = false }

pub fn press(event: KeyEvent) {
  claim never uses Storage.set except [change_notebook]

  if event.key == " " and space_key.owner(event.in_text_field) != :shortcuts { return }
  if command_for(event) is some(command) { run(command) }
}

fn command_for(event: KeyEvent) -> Command? { @listener.press(event, all) }

fn run(command: Command) {
  match command {
    :accept | :undo | :redo => change_notebook(command)
    :next_word => bench.go_to_word(bench.word.index + 1)
    :previous_word => bench.go_to_word(bench.word.index - 1)
    :next_flag => bench.go_to_next_flag()
    :later => bench.nudge(1)
    :earlier => bench.nudge(-1)
    :hear_word => player.play(bench.word.span)
    :play => player.play_or_stop()
    :zoom_in => camera.zoom(2.0, bench.focus)
    :zoom_out => camera.zoom(0.5, bench.focus)
    :show_all => camera.show_all()
    :scroll_later => camera.pan(0.5)
    :scroll_earlier => camera.pan(-0.5)
    :sharpness =>
      camera.set_sharpness(if camera.sharpness == :timing { :frequency } else { :timing })
    :help => open_help()
  }
}

// The keyboard's only way to write what's saved. A claim in app.stet says which keys lead here.
fn change_notebook(command: Command) {
  claim never uses viewport.Viewport.new
  claim never uses camera.set_sharpness
  claim never uses track.doubts

  match command {
    :accept => changes.accept()
    :undo => changes.undo_change()
    :redo => changes.redo_change()
    else => panic("that command doesn't change the notebook")
  }
}
