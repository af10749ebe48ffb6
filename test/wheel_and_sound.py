#!/usr/bin/env -S python3 -B
"""Ctrl-scroll zooms and saves nothing, and the right sound is sent to the speakers."""
from chromium import open_page, served_site
from lab import saved_text

words = "[...document.querySelectorAll('.words .label')].map(label => label.textContent)"

# What's saved, and the reading in hand.
work = f"""[
  {saved_text},
  document.querySelector('.meter').textContent,
]"""

# Notes each sound's length, its rate, and whether it's audible without clipping.
listen = """
  const sounds = [], start = AudioBufferSourceNode.prototype.start
  AudioBufferSourceNode.prototype.start = function () {
    const peak = this.buffer.getChannelData(0).reduce((a, b) => Math.max(a, Math.abs(b)), 0)
    sounds.push([this.buffer.length, this.buffer.sampleRate, 0.1 < peak && peak < 1])
    start.call(this)
  }
"""

with served_site() as (address, profile), open_page(address, profile) as page:
    page.press("a")
    page.expect("document.querySelectorAll('.dot').length", 1)
    page.press("n")
    page.expect("document.querySelector('.verdict').textContent", "Accept")
    before = page.evaluate(work)
    assert '"f1":305' in before[0]

    # The pointer is over "head", so the zoom closes in on that and not on the chosen word.
    label = "document.querySelector('.words .label:last-child')"
    box = page.evaluate(f"{label}.getBoundingClientRect().toJSON()")
    for _ in range(6):
        page.call("Input.dispatchMouseEvent", type="mouseWheel", modifiers=2, deltaX=0, deltaY=-100,
                  x=box["x"] + box["width"] / 2, y=box["y"] - 100)
    page.expect(words, ["head"])
    page.expect(work, before)

    # "heed" is 7,984 samples long, and the whole recording 3,133,920.
    page.evaluate(listen)
    for key in "ph0":
        page.press(key)
    page.expect("document.querySelector('.play').textContent", "Play")
    page.press(" ")
    page.expect("sounds", [[7984, 16000, True], [3133920, 16000, True]])
