#!/usr/bin/env -S python3 -B
"""At every pixel near a dot, a click opens the word that's drawn there, and the tooltip names it.

What's right comes from the marks as they're drawn, and not from whatever takes the clicks.
"""
from chromium import open_page, served_site
from lab import fill_notebook

# Gives how many pixels were tried, and those where the tooltip is wrong.
sweep = """(() => {
  const chart = document.querySelector('.chart')
  chart.scrollIntoView({ block: 'center', behavior: 'instant' })
  const toScreen = chart.getScreenCTM(), toChart = toScreen.inverse()
  const dots = [...chart.querySelectorAll('.token')].map(token => {
    const button = token.querySelector('.dot')
    const middle = new DOMPoint(button.cx.baseVal.value, button.cy.baseVal.value).matrixTransform(toScreen)
    const circle = token.querySelector('.ring')
    const ring = circle ? circle.r.baseVal.value + parseFloat(getComputedStyle(circle).strokeWidth) / 2 : 0
    return { name: button.ariaLabel, middle, ring, mark: token.querySelector('.mark') }
  })
  const apart = (one, other) => Math.hypot(one.x - other.x, one.y - other.y)

  // The names that may open at a place. None means that a click there sings.
  const allowed = (place, around) => {
    const point = place.matrixTransform(toChart)
    let found = around.filter(({ mark }) => mark.isPointInFill(point) || mark.isPointInStroke(point))
    if (found.some(dot => dot.ring)) found = found.filter(dot => dot.ring)
    const aimedAt = found.filter(dot => apart(dot.middle, place) < 0.75)
    if (aimedAt.length) found = found.filter(dot => aimedAt.some(aim => apart(dot.middle, aim.middle) < 3))
    if (!found.length) found = around.filter(dot => apart(dot.middle, place) < dot.ring * toScreen.a)
    return found.length ? found.map(dot => dot.name) : [undefined]
  }

  const tried = new Set(), wrong = [], reach = Math.ceil(11 * toScreen.a)
  for (const { middle, ring } of dots) {
    const around = dots.filter(dot => apart(dot.middle, middle) < 3 * reach), far = ring ? reach : reach >> 1
    for (let x = Math.round(middle.x) - far; x <= middle.x + far; x++) {
      for (let y = Math.round(middle.y) - far; y <= middle.y + far; y++) {
        if (tried.has(`${x} ${y}`)) continue
        tried.add(`${x} ${y}`)
        const tip = document.elementFromPoint(x, y).closest('[data-tip]')?.dataset.tip
        const names = allowed(new DOMPoint(x, y), around)
        if (!names.includes(tip)) wrong.push([x, y, tip, names])
      }
    }
  }
  return [tried.size, wrong.length, wrong[0]]
})()"""

# Clicks whatever has a tooltip for an outlier or a few other dots, and gives any that went astray.
clicks = """(async () => {
  const all = [...document.querySelectorAll('.chart [data-tip]')], astray = []
  for (const target of all.filter((target, i) => i % 40 == 0 || target.dataset.tip.endsWith('left out'))) {
    target.dispatchEvent(new MouseEvent('click', { bubbles: true }))
    await new Promise(requestAnimationFrame)
    const [word, about] = [...document.querySelector('.subject hgroup').children].map(part => part.textContent)
    if (!target.dataset.tip.startsWith(`${about.split(',')[0]}’s ${word}:`)) astray.push(target.dataset.tip)
  }
  return astray
})()"""

with served_site() as (address, profile), open_page(address, profile) as page:
    page.set_theme("light")
    fill_notebook(page)
    page.expect("document.querySelectorAll('.toast').length", 0)
    assert page.evaluate(clicks) == []

    for chart, scale, width, count in [
        ("Everyone", "Normalized", 1280, 174), ("Everyone", "Hertz", 1280, 174),
        ("Everyone", "Normalized", 360, 174), ("Ines", "Normalized", 1920, 58), ("Tom", "Hertz", 1920, 58),
    ]:
        page.call("Emulation.setDeviceMetricsOverride", width=width, height=940, deviceScaleFactor=1,
                  mobile=False)
        page.click(chart)
        page.click(scale)
        page.expect("[document.querySelectorAll('.dot').length, !!document.querySelector('.normalized')]",
                    [count, scale == "Normalized"])
        tried, wrong, first = page.evaluate(sweep)
        assert tried > 3000 and wrong == 0, f"{chart}, {scale}: {wrong} of {tried} are wrong, as {first}."
