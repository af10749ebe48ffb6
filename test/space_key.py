#!/usr/bin/env -S python3 -B
"""After a click or a tap on any control, Space plays or stops, and does nothing else.

The controls are found on the page, so one that's added later is tried too.
"""
from chromium import button, open_page, served_site
from lab import saved_text

# One control of each kind from the lists of dots, words and pages, and every other one that
# doesn't go away by itself.
find_controls = """() => {
  const kinds = new Map()
  for (const control of document.querySelectorAll('button, [tabindex], .overview, .scope')) {
    if (!control.checkVisibility() || control.disabled || control.matches('.lab, .toast *')) continue
    const list = control.closest('.token, .tier, tbody, thead, .outliers, .pagination')
    const name = control.ariaLabel
      ?? (control.matches('div') ? control.className || control.role : control.textContent)
    kinds.set(list ? list.classList[0] ?? list.tagName : name, control)
  }
  return kinds
}"""

# Counts the clicks, and the presses that a key makes.
listen = f"""
  window.controls = {find_controls}
  window.presses = 0
  window.clicks = 0
  addEventListener('click', event => event.detail ? clicks++ : presses++, true)"""

is_playing = "document.querySelector('.play').textContent == 'Stop'"
is_asking = "!!document.querySelector('dialog[open], [popover=auto]:popover-open')"
work = f"""[
  presses,
  {saved_text},
  ...[...document.querySelectorAll('.meter, .sung')].map(part => part.textContent),
]"""


def point(page, act, control):
    x, y = page.evaluate(f"""(async () => {{
      const control = {control}
      control.scrollIntoView({{ block: 'center', behavior: 'instant' }})

      // A menu follows its button only once the scroll has been drawn.
      for (let frames = 0; frames < 3; frames++) await new Promise(requestAnimationFrame)
      const box = control.getBoundingClientRect()
      return [box.x + box.width / 2, box.y + box.height / 2]
    }})()""")
    clicks = page.evaluate("clicks")
    act(x, y)
    page.expect(f"clicks > {clicks}", True)
    page.evaluate("new Promise(requestAnimationFrame)")


def expect_space_to_play(page, name):
    # "Hear this word" ends by itself, so it's waited for.
    if name == "Hear this word":
        page.expect(is_playing, False)
    before = page.evaluate(work)
    for should_play in [False] if page.evaluate(is_playing) else [True, False]:
        page.press(" ")
        page.expect(f"{is_playing} // after {name}", should_play)
    assert page.evaluate(work) == before, f"After {name}, Space did something else too."


def try_every_control(page, act):
    page.call("Page.setDownloadBehavior", behavior="deny")
    for label, count in [("Measure the rest", 58), ("Remove", 57), ("Next word", 57),
                         ("Remove", 56), ("Undo", 57)]:
        page.click(label)
        page.expect("document.querySelectorAll('.dot').length", count)

    page.expect("controls().has('tier')", True)
    names = page.evaluate("[...controls().keys()]")
    assert len(names) > 30, names
    for name in names:
        page.expect(f"controls().has({name!r})", True)
        point(page, act, f"controls().get({name!r})")
        if page.evaluate(is_asking):
            page.press("Escape")
            page.expect(is_asking, False)
        expect_space_to_play(page, name)


with served_site() as (address, profile), open_page(address, profile, listen) as page:
    try_every_control(page, page.tap_at)

with served_site() as (address, profile), open_page(address, profile, listen) as page:
    try_every_control(page, page.click_at)

    # Other keys, even Tab in a dialog, leave the focus where the click put it.
    for control, to_open, to_close in [("Start over", [], ["Tab", "Escape"]),
                                       ("Sharp frequency", ["n", "ArrowRight", "?"], ["Escape"])]:
        point(page, page.click_at, button(control))
        for keys, is_open in [(to_open, True), (to_close, False)]:
            for key in keys:
                page.press(key)
            page.expect(is_asking, is_open)
        expect_space_to_play(page, f"{control} and a dialog")

    # Tab gives Space back to the control, even to the one that was clicked.
    page.press("Tab")
    page.press("Tab", modifiers=8)
    presses = page.evaluate("presses")
    page.press(" ")
    page.expect(f"[presses, {is_playing}]", [presses + 1, False])

    # In a menu, Space ticks a box.
    point(page, page.click_at, button("Filter by Vowel"))
    point(page, page.click_at, "document.querySelector(':popover-open input')")
    ticked = f"[document.querySelectorAll(':popover-open :checked').length, {is_playing}]"
    page.expect(ticked, [1, False])
    page.press(" ")
    page.expect(ticked, [0, False])
