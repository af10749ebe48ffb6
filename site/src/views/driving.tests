// Helpers for the page tests, which point and read back by moments in the recording.
import test_tabs { BrowserTab, css }
import ../speech/phones { Speaker }
import ../speech/script
import ../speech/span { Span }
import ../speech/word { Word }

// What the scope shows when the page opens.
pub const opening = Span { start: 0, end: script.words[2].turn.end }

pub fn word_of(speaker: Speaker, spelling: Str) -> Word {
  script.words_of(speaker).first_where(word => word.syllable.spelling == spelling)
    else panic("that isn't in the word list")
}

// How many pixels from the scope's left edge a moment belongs, when the page opens.
pub fn opening_x(tab: BrowserTab, at: Int) -> F64 {
  tab.bounding_box(css(".scope")).width * F64(at) / F64(opening.end)
}

// An element's left and right edges, in pixels from the scope's left edge.
pub fn edges(tab: BrowserTab, target: Str) -> (F64, F64) {
  box = tab.bounding_box(target)
  left = box.x - tab.bounding_box(css(".scope")).x
  (left, left + box.width)
}

// The points of a path that's made of pairs such as "12.5,40".
pub fn path_points(tab: BrowserTab, selector: Str) -> List<(F64, F64)> {
  path = tab.attribute(css(selector), "d") else panic("a path has a `d`")
  pairs = path.replace("M", " ").replace("h0", "").replace("Z", "")
  pairs.words().list().map(pair => {
    (x, y) = pair.cut(',')
    (number(x), number(y else ""))
  })
}

pub fn number(text: Str) -> F64 { text.to_float() else panic("`{text}` isn't a number") }
