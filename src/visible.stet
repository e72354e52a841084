// Tells the characters that a reader sees from those that they don't.
import unicode

pub fn is_blank(char: Char) -> Bool { char.is_space() or unicode.is_default_ignorable(char) }

const emoji_selector = '\u{FE0F}'  // This can't be seen, but it changes the character before it.

// Leaves out the characters that can't be seen, such as a soft hyphen.
pub fn as_shown(text: Str) -> Text {
  if text.is_ascii() { return text }

  var shown = ""
  for char in text.chars {
    if char == emoji_selector or not unicode.is_default_ignorable(char) { shown.push_char(char) }
  }

  shown
}
