// A one-line field drops any line break that it's given, which would join two words.

// Makes each run of line breaks, with the spaces around it, one space.
pub fn on_one_line(text: Str) -> Text {
  var line = "", gap = ""
  for character in text.chars {
    if character.is_space() {
      gap.push_char(character)
      continue
    }

    if not gap.is_empty() { line += closed(replace(edit gap, "")) }
    line.push_char(character)
  }

  line + closed(gap)
}

fn closed(gap: Str) -> Text {
  if gap.chars.any(is_line_break) { " " } else { gap }
}

fn is_line_break(character: Char) -> Bool {
  character is '\n'..='\r' | '\u{85}' | '\u{2028}' | '\u{2029}'
}
