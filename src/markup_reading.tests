// Reads SVG and HTML back, for the other tests.

// Returns each stretch of text that comes between the two markers.
pub fn between(text: Str, before: Str, after: Str) -> List<Str> {
  text.split_text(before).list()[1..].map(rest => rest.cut_text(after).0)
}
