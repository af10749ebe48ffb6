#!/usr/bin/env -S python3 -B
"""What the ordinary themes show, the high-contrast ones show too. It goes by the screen's pixels."""
import json
from chromium import open_page, served_site
from lab import fill_notebook

helpers = """
  window.pixelsOf = async png => {
    const picture = await createImageBitmap(new Blob([Uint8Array.from(atob(png), c => c.charCodeAt())]))
    const pen = new OffscreenCanvas(picture.width, picture.height).getContext('2d')
    pen.drawImage(picture, 0, 0)
    return pen.getImageData(0, 0, picture.width, picture.height)
  }
  window.colorOf = css => {
    const pen = new OffscreenCanvas(1, 1).getContext('2d')
    pen.fillStyle = css
    pen.fillRect(0, 0, 1, 1)
    return pen.getImageData(0, 0, 1, 1).data
  }
  window.apart = (one, i, other, j) => Math.max(...[0, 1, 2].map(c => Math.abs(one[i + c] - other[j + c])))
  window.countPixels = (picture, test) => picture.data.filter((_, i) => i % 4 == 0 && test(i)).length
"""


def picture(page, selector):
    """A script that gives the pixels where this element is."""
    box = page.evaluate(f"document.querySelector('{selector}').getBoundingClientRect().toJSON()")
    clip = {side: round(box[side]) for side in ["x", "y", "width", "height"]}
    png = page.call("Page.captureScreenshot", clip={**clip, "scale": 1})["data"]
    return f"(await pixelsOf('{png}'))"


def expect_to_show(page, selector, least, within=None, without="opacity: 0"):
    """At least this many pixels are plainly different without the element."""
    shown = picture(page, within or selector)
    page.evaluate(f"""window.sheet = new CSSStyleSheet()
      sheet.replaceSync({json.dumps(f"{selector} {{ {without} }}")})
      document.adoptedStyleSheets.push(sheet)""")
    hidden = picture(page, within or selector)
    page.evaluate("document.adoptedStyleSheets.pop()")
    count = page.evaluate(f"""(async () => {{
      const one = {shown}, other = {hidden}
      return countPixels(one, i => apart(one.data, i, other.data, i) > 80)
    }})()""")
    assert count >= least, f"Only {count} pixels show {selector}."


def expect_color(page, key, marks, paint):
    count = page.evaluate(f"""(async () => {{
      const key = {picture(page, key)}
      const color = colorOf(getComputedStyle(document.querySelector('{marks}')).{paint})
      return countPixels(key, i => apart(key.data, i, color, 0) < 8)
    }})()""")
    assert count >= 10, f"{key} hasn't the color of {marks}."


def expect_every_edge(page, scheme, selector):
    """Wherever the ordinary theme draws an edge, the high-contrast one has one within two pixels."""
    page.set_theme(scheme, "none")
    ordinary = picture(page, selector)
    page.set_theme(scheme, "active")
    lost = page.evaluate(f"""(async () => {{
      const ordinary = {ordinary}, forced = {picture(page, selector)}
      const edge = ({{ data, width }}, x, y) => Math.max(
        ...[1, width].map(step => apart(data, 4 * (y * width + x), data, 4 * (y * width + x + step))))
      const near = [-2, -1, 0, 1, 2], lost = []
      for (let y = 2; y < ordinary.height - 3; y++) {{
        for (let x = 2; x < ordinary.width - 3; x++) {{
          if (edge(ordinary, x, y) < 30) continue
          if (!near.some(dy => near.some(dx => edge(forced, x + dx, y + dy) >= 20))) lost.push([x, y])
        }}
      }}
      return [lost.length, lost[0]]
    }})()""")
    assert lost[0] == 0, f"In {scheme}, {selector} loses {lost[0]} pixels of edge, from {lost[1]}."


with served_site() as (address, profile), open_page(address, profile, helpers) as page:
    page.call("Emulation.setDeviceMetricsOverride", width=1440, height=1000, deviceScaleFactor=1,
              mobile=False)
    fill_notebook(page)
    page.click("Tom’s “head”")
    page.expect("document.querySelector('.doubted')?.textContent", "F11125 Hz")
    page.expect("document.querySelectorAll('.toast').length", 0)
    page.expect("document.querySelectorAll('.flagged').length", 14)

    for scheme in ["dark", "light"]:
        for part in [".overview", ".scope", ".slice", ".meter", ".chart"]:
            expect_every_edge(page, scheme, part)

        page.set_theme(scheme, "active")
        for sharpness in ["Sharp frequency", "Sharp timing"]:
            page.click(sharpness)
            expect_to_show(page, "#spectrogram", 10_000)
        expect_to_show(page, ".waveform path", 2000, within=".waveform")
        expect_to_show(page, ".curve", 300, within=".slice")
        expect_to_show(page, ".words .label", 100, within=".words", without="box-shadow: none !important")
        expect_to_show(page, ".flagged", 200, within=".overview")
        expect_to_show(page, ".done", 1000, within=".overview")
        expect_to_show(page, ".doubted", 200, within=".meter", without="outline: none !important")
        for quantity in ["f1", "f2", "f3", "pitch"]:
            expect_color(page, f".readings .{quantity} dt", f".dots.{quantity}", "stroke")
        for speaker in ["tom", "ines", "pip"]:
            expect_color(page, f".keyed.speaker-{speaker}", f".speaker-{speaker} .mark:not(.hollow)", "fill")
