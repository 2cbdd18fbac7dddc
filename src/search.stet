// Matches what someone types in a search box.
import text_search

// Whether `text` has each word that was typed, in any order, whatever its case and accents.
pub fn matches(text: Str, typed: Str) -> Bool {
  for word in typed.words() {
    if not text_search.contains(text, word) { return false }
  }

  true
}

expect matches("Thérèse Schwartze", each("", " ", "schwartze THERESE", "wart"))
expect not matches("Thérèse Schwartze", "therese toorop")
