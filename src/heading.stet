// A heading is a line that ends with a colon. Some of its words cast doubt on the records below.
import unicode

// What a word in a heading says of the lines below.
pub type Sense = addition | past | request

pub fn sense_of(word: Str) -> Sense? {
  bare = unicode.trim_where(word, char => not unicode.is_letter(char) and not char.is_digit())
  match bare.lower_ascii() {
    "added" => :addition
    "removed" | "deleted" | "previous" | "old" => :past
    "requested" | "pending" | "failed" => :request
    else => none
  }
}

const emoji_selector = '\u{FE0F}'  // This can't be seen, but it changes the character before it.

// Leaves out the characters that can't be seen, such as a soft hyphen.
pub fn as_shown(text: Str) -> Text {
  if text.is_ascii() { return text }

  var shown = ""
  for char in text.chars {
    if char == emoji_selector or not unicode.is_default_ignorable(char) { shown.push_char(char) }
  }

  shown
}
