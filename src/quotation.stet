// A notice may quote older mail, which its own date doesn't apply to, so that confirms nothing. A
// line is quoted if it begins with ">", and all from "Original Message" on is an earlier message.
import unicode
import ./visible

// Retracted HTML is written as such lines too. The caller trims any indent that it allows.
pub fn is_quoted(line: Str) -> Bool { line.starts_with(">") }

pub fn begins_earlier_message(line: Str) -> Bool {
  phrase = unicode.trim_where(line, char => visible.is_blank(char) or is_dash(char))
  (kind, rest) = unicode.split_prefix_where(phrase, char => not char.is_space())
  unicode.trim(rest).equals_no_case_ascii("message")
    and kind.lower_ascii() is "original" | "forwarded"
}

fn is_dash(char: Char) -> Bool { unicode.category(char) is :dash_punctuation }

// Returns the lines above any earlier message.
pub fn own_lines(text: Str) -> List<Str> {
  var lines = text.lines()
  if lines.find_where(line => begins_earlier_message(line)) is some(at) { lines.truncate(at) }
  lines
}
