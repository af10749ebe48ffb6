import ../state/bench

// Returns to a measurement's moment, from a chart or a table that may be far down the page.
pub fn revisit(word: Int) {
  bench.go_to_word(word)
  Window.scroll_into_view("recording")
}
