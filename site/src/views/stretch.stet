// Placing things on the scope's time axis.
import ../speech/span { Span }
import ../state/camera

pub fn percent_across(at: Int) -> F64 { (100.0 * camera.shown.place_of(at)).round_to(2) }

// A box over the part of `span` that's on the screen, if there is any.
pub view Stretch(span: Span, children: view(), ...div) {
  live left = max(percent_across(span.start), 0.0)
  live right = min(percent_across(span.end), 100.0)

  if span.overlaps(camera.shown.span) {
    <div class="stretch" style.left="{@left}%" style.right="{(100.0 - @right).round_to(2)}%" ...>
      children()
    </div>
  }
}
