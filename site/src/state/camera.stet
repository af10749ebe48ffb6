// How the recording is being looked at. Each way to change the zoom or the sharpness claims to stay
// away from storage, which is where the saved measurements are.
import extra/gestures { Motion }
import ../picture/spectrogram { Sharpness }
import ../picture/viewport { Viewport }
import ../speech/script
import ../speech/span { Span, sample_rate }

// The page opens on the first three words, or on a phone just the first.
pub var shown = Viewport(0, script.words[if Window.size().0 < 700 { 0 } else { 2 }].turn.end)
pub var sharpness = Sharpness.timing

// Any further out, a vowel is too narrow for its tracks to be read.
pub live shows_tracks = @shown.span.size() <= 8 * sample_rate
pub live can_zoom_in = @shown.span.size() > viewport.narrowest
pub live can_zoom_out = @shown.span.size() < script.length

pub fn set_sharpness(chosen: Sharpness) {
  claim never uses Storage

  @sharpness = chosen
}

// Zooms about the moment `focus`, or about the middle if that's out of sight.
pub fn zoom(factor: F64, focus: Int) {
  claim never uses Storage

  middle = if @shown.span.has(focus) { focus } else { @shown.span.middle() }
  @shown = viewport.centered(middle, @shown.zoomed(factor, 0.5).span.size())
}

pub fn show_all() {
  claim never uses Storage

  @shown = Viewport(0, script.length)
}

pub fn center_on(at: Int) { @shown = viewport.centered(at, @shown.span.size()) }

// Brings a word into view, close enough to measure, with the moment `at` on the screen.
pub fn bring_into_view(word: Span, at: Int) {
  if not @shows_tracks {
    @shown = viewport.centered(at, 2 * sample_rate)
  } else if not @shown.span.covers(word) {
    center_on(at)
  }
}

// Turns to the next page once `at` has run off the right edge.
pub fn keep_up_with(at: Int) {
  if at >= @shown.span.end { @shown = Viewport(at, @shown.span.size()) }
}

pub fn pan(widths: F64) { @shown = @shown.panned(widths) }

// Follows a drag, a pinch or the wheel, over a picture that's `width` pixels wide.
pub fn follow(motion: Motion, width: F64) {
  claim never uses Storage

  @shown = @shown.zoomed(motion.scale, motion.x / width, slide: motion.dx / width)
}
