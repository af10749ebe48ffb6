// What the report is worked out from.
import ../results/counting { Judged }
import ./recording
import ./saved

pub fn judge_now() -> List<Judged> {
  counting.judge(saved.tokens, entry => recording.doubts_about(entry))
}
