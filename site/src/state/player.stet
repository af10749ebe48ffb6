// Plays the recording, or a made-up vowel. Only one sound plays at a time.
import browser
import ../speech/phones { Speaker }
import ../speech/script
import ../speech/span { Span, sample_rate, samples_per_ms }
import ../speech/synthesis
import ./camera
import ./recording

// A browser allows sound only after a click or a key press, so this is made for the first one.
var audio: AudioContext? = none
var source: AudioBufferSourceNode? = none

pub var playhead: Int? = none

// Plays from the left edge of the scope to the end of the recording.
pub fn play_or_stop() {
  if @playhead is not none { return stop() }
  play(Span { start: camera.shown.span.start, end: script.length }, turns_pages: true)
}

pub action play(span: Span, turns_pages: Bool = false) {
  restart if running

  sound(recording.samples[span.start..span.end])
  @playhead = span.start
  began = await Window.next_frame()
  loop {
    elapsed_ms = (await Window.next_frame()) - began
    at = span.start + (elapsed_ms * F64(samples_per_ms)).to_int_clamped(0, span.size())
    if at == span.end { break }

    // Someone who has dragged the scope elsewhere isn't pulled back.
    if turns_pages and @playhead is some(before) and camera.shown.span.has(before) {
      camera.keep_up_with(at)
    }

    @playhead = at
  }

  @playhead = none
}

pub fn sing(speaker: Speaker, f1: Int, f2: Int) {
  stop()
  sound(synthesis.lone_vowel(speaker, F64(f1), F64(f2)))
}

fn stop() {
  play.stop()
  @playhead = none
  hush()
}

fn hush() {
  if @source is some(playing) { playing.stop() }
  @source = none
}

fn sound(samples: [F64]) {
  hush()
  if @audio is none and window.supports("AudioContext") { @audio = AudioContext() }
  context = @audio else return
  buffer = AudioBuffer(length: samples.size, sample_rate: sample_rate)
  buffer.copy_to_channel(samples.map(sample => F32(0.6 * sample)), 0)
  node = AudioBufferSourceNode(context, buffer: buffer)
  node.connect(context.destination)
  node.start()
  @source = node
}
