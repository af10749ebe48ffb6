#!/usr/bin/env -S python3 -B
"""The dot under the pointer grows, and the rings are clear for as long as it's on the chart."""
from chromium import open_page, served_site

# The words whose dots are enlarged, with how much, and how many rings are filled.
looks = """[
  [...document.querySelectorAll('.token')]
    .map(token => [token.querySelector('.dot').ariaLabel.split(':')[0],
                   getComputedStyle(token.querySelector('.mark')).scale])
    .filter(([_, scale]) => scale != 'none'),
  [...document.querySelectorAll('.ring')].filter(ring => getComputedStyle(ring).fill != 'none').length,
]"""


def point_at(page, selector):
    box = page.evaluate(f"document.querySelector('{selector}').getBoundingClientRect().toJSON()")
    page.call("Input.dispatchMouseEvent", type="mouseMoved",
              x=box["x"] + box["width"] / 2, y=box["y"] + box["height"] / 2)


with served_site() as (address, profile), open_page(address, profile) as page:
    page.click("Measure the rest")
    page.expect("document.querySelectorAll('.summary td.ipa').length", 10)
    page.expect(looks, [[], 3])
    for name, scale in [("Tom’s “heed”", "1.5"), ("Tom’s “head”", "1.2")]:
        point_at(page, f'.dot[aria-label^="{name}"]')
        page.expect(looks, [[[name, scale]], 0])
    point_at(page, "h1")
    page.expect(looks, [[], 3])
