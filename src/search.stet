// Matches what someone types in a search box.
import text_search

// Each word is tried on each work, so a visitor could keep the server busy with a huge search.
const max_bytes = 200

// Whether `text` has each word that was typed, in any order, whatever its case and accents.
pub fn matches(text: Str, typed: Str) -> Bool {
  claim if typed.is_empty() { result }

  if typed.is_empty() { return true }
  folded = text_search.fold(text)
  for word in text_search.fold(typed.first_bytes(max_bytes)).words() {
    if not folded.contains(word) { return false }
  }

  true
}

expect matches("Thérèse Schwartze", each("", " ", "schwartze THERESE", "wart"))
expect not matches("Thérèse Schwartze", "therese toorop")
expect matches("Thérèse Schwartze", "t ".repeat(100) + "toorop")
