// The pitch and formant tracks over the scope, and the flags on their jumps.
import icons { Icon }
import ../analysis/track { Jump, Quantity, Track }
import ../picture/spectrogram { top_hertz }
import ../speech/script
import ../state/bench
import ../state/camera
import ./stretch { percent_across }

const top_pitch = 330

live shown_tracks: List<Track> = if camera.shows_tracks {
  script.words_in(camera.shown.span).filter_map(word => bench.track_of(word))
} else {
  []
}

pub view FormantDots() {
  <svg
    viewBox="0 0 100 {top_hertz}"
    preserveAspectRatio="none"
    role="img"
    aria-label="Formant tracks"
  >
    for quantity in [Quantity.f3, Quantity.f2, Quantity.f1] {
      <Dots quantity={quantity} top={top_hertz}/>
    }
  </svg>
  <div class="tier">
    for jump in first_formant_jumps() key jump.at() { <Flag jump={jump}/> }
  </div>
  if not camera.shows_tracks { <p class="too-far">"Zoom in to see the tracks"</p> }
}

pub view PitchLane() {
  <div class="lane pitch-lane">
    <svg
      viewBox="0 0 100 {top_pitch}"
      preserveAspectRatio="none"
      role="img"
      aria-label="Pitch track"
    >
      for hertz in [100, 200] { <path class="rule" d="M0,{top_pitch - hertz}H100"/> }
      <Dots quantity={:pitch} top={top_pitch}/>
    </svg>
    <span class="lane-name">"Pitch"</span>
    for hertz in [100, 200] {
      <span class="scale" style.bottom="{100 * hertz / top_pitch}%">"{hertz} Hz"</span>
    }
    <div class="tier">
      for jump in jumps_of(quantity => quantity == :pitch) key jump.at() { <Flag jump={jump}/> }
    </div>
  </div>
}

// Each frame is a dot of its own, since a line would put values where none were found. A dot is a
// stroke of no length, which stays round however the picture is stretched.
view Dots(quantity: Quantity, top: Int) {
  live points = @shown_tracks.flat_map(shown => track.points(shown.frames, quantity))
  live path = @points.map(point => "M{percent_across(point.at)},{top - point.value}h0").join("")

  <path class="halo" d={@path}/>
  <path class="dots {quantity.name}" d={@path}/>
}

fn jumps_of(is_wanted: fn(Quantity) -> Bool) -> List<Jump> {
  @shown_tracks.flat_map(shown => shown.jumps.filter(jump => is_wanted(jump.quantity)))
}

// When one formant is mistracked, those above it jump too, and one flag is enough for them all.
fn first_formant_jumps() -> List<Jump> {
  var jumps = List<Jump>()
  for jump in jumps_of(quantity => quantity != :pitch) {
    if jumps.last()?.at() != jump.at() { jumps.push(jump) }
  }

  jumps
}

view Flag(jump: Jump) {
  live story = "{jump.quantity.label} jumps from {jump.from.value} to {jump.to.value} Hz"

  if camera.shown.span.has(jump.at()) {
    <span
      class="flag"
      role="img"
      tabindex="0"
      aria-label={@story}
      data-tip={@story}
      style.left="{percent_across(jump.at())}%"
    >
      <Icon name={icons.flag}/>
    </span>
  }
}
