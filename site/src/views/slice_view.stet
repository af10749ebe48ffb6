// The window's spectrum, stood on its side so that each peak is level with its dark band.
import ../analysis/track { Quantity }
import ../picture/slice
import ../picture/spectrogram { top_hertz }
import ../state/bench
import ../state/recording

pub view SliceView() {
  <div class="slice">
    <span class="caption">"Spectrum in the window"</span>
    if bench.window is some(window) {
      shown = slice.slice_of(recording.samples[window.start..window.end], bench.formant_count)
      <svg
        viewBox="0 0 104 {top_hertz}"
        preserveAspectRatio="none"
        role="img"
        aria-label="Spectrum in the window"
      >
        <path class="spectrum" d={shown.spectrum}/>
        <path class="curve" d={shown.curve}/>
      </svg>
    }
    if bench.found is some(found) {
      <Peak quantity={:f1} hertz={found.formants.f1}/>
      <Peak quantity={:f2} hertz={found.formants.f2}/>
      <Peak quantity={:f3} hertz={found.formants.f3}/>
    }
  </div>
}

view Peak(quantity: Quantity, hertz: Int) {
  if hertz < top_hertz {
    <span class="peak {quantity.name}" style.bottom="{100.0 * F64(hertz) / F64(top_hertz)}%">
      <b>{quantity.label}</b>
    </span>
  }
}
