#!/usr/bin/env -S python3 -B
"""The downloaded chart opens by itself, on white, and has the page's marks in the page's colors."""
import pathlib, time
from chromium import open_page, served_site
from lab import fill_notebook

# Where each dot, ring, ellipse and letter is on the plot, and its color.
marks = """[...document.querySelectorAll('.token .mark, .token .ring, polygon.ellipse, .letter')]
  .map(mark => {
    const plot = document.querySelector('.plot'), box = mark.getBBox()
    const place = plot.getScreenCTM().inverse().multiply(mark.getScreenCTM())
    const at = new DOMPoint(mark.x?.baseVal[0].value ?? box.x, mark.y?.baseVal[0].value ?? box.y)
    const pen = new OffscreenCanvas(1, 1).getContext('2d'), style = getComputedStyle(mark)
    pen.fillStyle = mark.matches('.hollow, .ring') ? style.stroke : style.fill
    pen.fillRect(0, 0, 1, 1)
    const { x, y } = at.matrixTransform(place)
    return [mark.classList[0], x, y, ...pen.getImageData(0, 0, 1, 1).data]
  })"""

# The opacities and dashes of the outlines, the letters and their circles, and the spokes.
paints = """[...document.querySelectorAll('polygon, .letter, .letter + circle, .token > :first-child')]
  .map(part => getComputedStyle(part))
  .map(style => [style.opacity, style.fillOpacity, style.strokeOpacity, style.strokeDasharray])"""

for chart, scale, count in [("Everyone", "Normalized", 174 + 9 + 10 + 10),
                            ("Everyone", "Hertz", 174 + 9 + 30), ("Tom", "Hertz", 58 + 3 + 10 + 10)]:
    with served_site() as (address, profile), open_page(address, profile) as page:
        page.set_theme("light")
        fill_notebook(page)
        page.click(chart)
        page.click(scale)
        on_page, painted = page.evaluate(marks), page.evaluate(paints)

        page.set_theme("dark")
        page.call("Page.setDownloadBehavior", behavior="allow", downloadPath=profile)
        page.click("Download chart")
        file, deadline = pathlib.Path(profile, "vowel-chart.svg"), time.monotonic() + 30
        while not (file.exists() and file.stat().st_size) and time.monotonic() < deadline:
            time.sleep(0.1)

        page.call("Page.navigate", url=file.as_uri())
        page.expect("[document.contentType, document.readyState]", ["image/svg+xml", "complete"])
        page.expect("document.querySelectorAll('parsererror').length", 0)
        page.expect("getComputedStyle(document.querySelector('rect')).fill", "rgb(255, 255, 255)")
        assert len(painted) > 58 and page.evaluate(paints) == painted, (chart, scale)
        in_file = page.evaluate(marks)
        assert len(on_page) == len(in_file) == count, (len(on_page), len(in_file))
        for one, other in zip(on_page, in_file):
            assert one[0] == other[0], (one, other)
            assert all(abs(a - b) < 0.1 for a, b in zip(one[1:3], other[1:3])), (one, other)
            assert all(abs(a - b) <= 1 for a, b in zip(one[3:], other[3:])), (one, other)

        # No words run off the picture's edge.
        page.expect("""[...document.querySelectorAll('text')].every(text => {
          const [box, all] = [text, document.documentElement].map(e => e.getBoundingClientRect())
          return box.left >= 0 && box.top >= 0 && box.right <= all.right && box.bottom <= all.bottom
        })""", True)
