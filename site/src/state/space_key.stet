// Who gets Space. It plays or stops, but it's also how the keyboard presses a control.
import browser
import ./player

// Whether the focus is where a click or a tap left it, and not where the keyboard took it.
var follows_click = false

// `player` takes it ahead of every control, and `shortcuts` only as they'd take any other key.
pub type Owner = player | control | shortcuts

pub fn owner(in_text_field: Bool) -> Owner {
  // A control that was only clicked mustn't be pressed again by someone who wants to listen. But a
  // field needs its spaces, and a dialog or a menu has its own controls.
  if @follows_click and not in_text_field and not is_popup_open() { return :player }

  // Space has to go on pressing a button that the keyboard has reached.
  if has_focus("button, input, [role=button]") { :control } else { :shortcuts }
}

// These listen ahead of every control, so none can take Space when it's the player's.
task listen {
  document.on_pointerdown(_ => @follows_click = true, capture: true)
  document.on_keydown(event => intercept(event), capture: true)
  document.on_keyup(event => intercept(event), capture: true)
  await until false
}

fn intercept(event: KeyboardEvent) {
  // With nothing focused, a key comes twice, since Stet first sends a copy of it to the page.
  if event.default_prevented or event.alt_key or event.ctrl_key or event.meta_key { return }

  is_down = event.type == "keydown"
  if is_down and moves_focus(event.key) { @follows_click = false }
  if event.key == " " and owner(event.in_text_field) == :player {
    // Just after a tap, even letting go of Space would press the button.
    event.prevent_default()
    event.stop_propagation()
    if is_down { player.play_or_stop() }
  }
}

fn moves_focus(key: Str) -> Bool {
  // When a dialog or a menu closes, the focus goes back to where it was.
  if is_popup_open() { return false }
  key == "Tab" or (key is "ArrowLeft" | "ArrowRight" | "Home" | "End" and has_focus("[role=tab]"))
}

fn is_popup_open() -> Bool {
  document.query_selector("dialog[open], [popover=auto]:popover-open") is not none
}

fn has_focus(selector: Str) -> Bool { document.active_element?.matches(selector) == true }
