import test_tabs { BrowserTab, css, open_tab, wait }
import ../views/driving { readings, stored, window_at }

with test_tabs

// Every way that a student has to change what the scope shows.
type Look = button(Text) | key(Text) | drag | pinch | wheel | overview

// Each of these changes the picture that the one before it leaves.
const looks: List<Look> = [
  :key("i"),
  :key("o"),
  :key("s"),
  :key("shift+right"),
  :key("shift+left"),
  :button("Sharp timing"),
  :button("Zoom in"),
  :button("Sharp frequency"),
  :button("Zoom out"),
  :key("s"),
  :wheel,
  :drag,
  :pinch,
  :overview,
  :key("0"),
]

fn perform(tab: BrowserTab, look: Look) {
  scope = css(".scope")
  match look {
    :button(label) => tab.click(label)
    :key(key) => tab.press(key)
    :wheel => tab.scroll_by(scope, 50.0, 0.0)
    :drag => {
      tab.point_at(scope, 600.0, 30.0)
      tab.pointer_down()
      tab.point_at(scope, 480.0, 30.0)
      tab.pointer_up()
    }
    :pinch => {
      tab.finger_down(scope, 400.0, 30.0, finger: 1)
      tab.finger_down(scope, 500.0, 30.0, finger: 2)
      tab.finger_move(scope, 600.0, 30.0, finger: 2)
      tab.finger_up(finger: 2)
      tab.finger_up(finger: 1)
    }
    :overview => tab.click(css(".overview"))
  }
}

fn picture(tab: BrowserTab) -> (Text?, Text?) {
  (tab.attribute(css(".in-view"), "style"), tab.attribute(css("canvas"), "height"))
}

// What's saved, how it's listed, the reading in hand, and what can be undone or redone.
fn work(tab: BrowserTab) -> (Text?, List<Text>, List<Text>, List<Bool>) {
  (
    stored(tab),
    tab.texts(css("tbody tr, .advice")),
    readings(tab),
    [tab.is_disabled("Undo"), tab.is_disabled("Redo")],
  )
}

test "no way of looking changes the notebook, even with another reading in hand" {
  set_time_limit(180s)
  tab = open_tab("/")
  tab.set_frame_rate(4)

  // This leaves a step to undo, a step to redo and a reading to accept, so that any of them shows.
  for key in ["a", "n", "a", "ctrl+z", "p", "right"] { tab.press(key) }
  in_hand = each("Replace", "Accept")
  if in_hand == "Accept" { tab.press("n") }
  expect tab.is_enabled(in_hand) and tab.is_enabled("Undo") and tab.is_enabled("Redo")

  (before, window) = (work(tab), window_at(tab))
  for look in looks {
    earlier = picture(tab)
    perform(tab, look)
    wait(250ms)
    expect picture(tab) != earlier
    expect (look, work(tab)) == (look, before)
  }

  expect window_at(tab) == window
}

test "a measurement is the same at whatever zoom and sharpness it's accepted" {
  set_time_limit(120s)
  (plain, changed) = (open_tab("/"), open_tab("/", browser: "other"))
  for key in ["right", "a"] { plain.press(key) }
  for key in [each("i", "o", "0"), "s", "right", "a"] { changed.press(key) }
  expect stored(plain) is not none and stored(changed) == stored(plain)
}
