// As in "F1, F2 and F3".
pub fn listed(names: [Str]) -> Text {
  if names.size < 3 { return names.join(" and ") }
  "{names[..names.size - 1].join(", ")} and {names[names.size - 1]}"
}
