// The part of the recording that's on the screen.
import ../speech/script
import ../speech/span { Span, samples_per_ms }

pub const narrowest = 100 * samples_per_ms

pub type Viewport { pub readonly span: Span }
  // However it's zoomed or dragged, it stays on the recording.
  claim @span.end <= script.length and @span.size() >= narrowest

// The nearest viewport to the one that's asked for.
pub fn Viewport.new(start: Int, size: Int) -> Viewport {
  claim if start >= 0 and size >= narrowest and start + size <= script.length {
    result.span.start == start and result.span.size() == size
  }

  width = size.clamp(narrowest, script.length)
  left = start.clamp(0, script.length - width)
  Viewport { span: Span { start: left, end: left + width } }
}

// Where a moment is drawn, from 0 at the left edge to 1 at the right.
pub fn Viewport.place_of(self, at: Int) -> F64 { F64(at - @span.start) / F64(@span.size()) }

pub fn Viewport.moment_at(self, place: F64) -> Int { @span.start + share(@span.size(), place) }

// Slides by this many of its own widths.
pub fn Viewport.panned(self, widths: F64) -> Viewport {
  claim result.span.size() == @span.size()
  claim if 0 <= @moment_at(widths) <= script.length - @span.size() {
    result.span.start == @moment_at(widths)
  }

  Viewport(@moment_at(widths), @span.size())
}

// Magnifies by `factor`, about the moment that ends up at `place`, having slid there by `slide`.
// A pinch has to do both at once, or an end of the recording could stop its slide too soon.
pub fn Viewport.zoomed(self, factor: F64, place: F64, slide: F64 = 0.0) -> Viewport {
  size = share(@span.size(), 1.0 / factor).clamp(narrowest, script.length)
  Viewport(@moment_at(place - slide) - share(size, place), size)
}

pub fn centered(at: Int, size: Int) -> Viewport {
  claim if 0 <= at < script.length and narrowest <= size <= script.length { result.span.has(at) }

  Viewport(at - size / 2, size)
}

fn share(size: Size, part: F64) -> Int {
  (F64(size) * part).round().to_int_clamped(-script.length, script.length)
}

pub data Tick { key at: Int, label: Text }

// Round times, of which there are from two to eight.
pub fn Viewport.ticks(self) -> List<Tick> {
  steps_ms = [20, 50, 100, 200, 500, 1000, 2000, 5000, 10_000, 20_000, 30_000]
  step_ms = steps_ms.first_where(step => @span.milliseconds() <= 7 * step) else 60_000
  places = if step_ms < 100 { 2 } else if step_ms < 1000 { 1 } else { 0 }
  step = step_ms * samples_per_ms
  var ticks = List<Tick>()
  for at in @span.start.ceil_div(step) * step..@span.end by step {
    ticks.push(Tick { at, label: "{span.seconds(at).to_fixed(places)} s" })
  }

  ticks
}
