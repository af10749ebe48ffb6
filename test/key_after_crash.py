#!/usr/bin/env -S python3 -B
"""A key or a click just as the page opens after a crash leaves the notebook as it was saved."""
import shutil, tempfile, time
from chromium import button, open_page, served_site

tally = "document.querySelector('.tally b').textContent"
heed = """[...document.querySelector('.results tbody tr').cells]
  .map(cell => cell.textContent).filter((_, i) => [0, 3, 4, 10].includes(i))"""


def key(name):
    return f"document.body.dispatchEvent(new KeyboardEvent('keydown', {{key: '{name}', bubbles: true}}));"


def as_the_meter_appears(steps):
    return f"""new MutationObserver((_, observer) => {{
      if (!document.querySelector('.meter')) return
      observer.disconnect()
      {steps}
    }}).observe(document, {{ childList: true, subtree: true }})"""


with served_site() as (address, crashed):
    with open_page(address, crashed, as_the_meter_appears(key("a"))) as page:
        # On a first visit there's nothing to come back, and the key counts.
        page.expect(heed, ["heed", "305", "2209", "0.49"])
        page.click("Measure the rest")
        page.click("Fewer formants")
        for name in ["ArrowLeft"] * 4 + ["a"]:
            page.press(name)
        page.expect(heed, ["heed", "302", "2211", "0.45"])
        time.sleep(3)

    for steps, slowed in [
        (key("a"), 1),
        (f"setTimeout(() => {{ {key('a')} }}, 200)", 4),
        (key("n") + key("a"), 1),
        (button("Measure the rest") + ".click()", 1),
    ]:
        with tempfile.TemporaryDirectory(ignore_cleanup_errors=True) as profile:
            shutil.copytree(crashed, profile, symlinks=True, dirs_exist_ok=True)
            with open_page(address, profile, as_the_meter_appears(steps), slowed) as page:
                for _ in ["as it opens", "after a reload"]:
                    page.expect(tally, "58 of 58")
                    time.sleep(1)
                    page.expect(heed, ["heed", "302", "2211", "0.45"])
                    page.visit(address)
