// Domain names, in one spelling, so that a notice and the log agree on which domain they mean.
import unicode

// A name in lower case, with no final dot.
pub type Name = Text where is_name(it)

// These limits come from RFC 1035.
const max_name_bytes = 253
const max_label_bytes = 63

fn is_label(label: Str) -> Bool {
  1 <= label.size <= max_label_bytes
    and label.bytes.all(byte => byte is 'a'..='z' | '0'..='9' | '-' | '_')
}

fn is_name(text: Str) -> Bool {
  text.size <= max_name_bytes and text.split('.').all(label => is_label(label))
}

// Reads a name in any case, with or without its final dot.
pub fn parse(text: Str) -> Name? { Name.of(text.trim_suffix(".").lower_ascii()) }

const outer_punctuation = ascii_set(".-_")

// Finds all that a reader could take for a domain's name, even if `parse` would refuse it.
pub fn names_in(prose: Str) -> List<Text> {
  var spaced = ""
  for char in prose.chars {
    is_in_name = unicode.is_letter(char) or char is '0'..='9' | '.' | '-' | '_'
    spaced.push_char(if is_in_name { char } else { ' ' })
  }

  spaced.words().filter_map(word => {
    name = word.trim_chars(outer_punctuation)
    top_level = try name.cut_last('.').1
    if top_level.size > 1 and not top_level[0].is_digit() { copy name } else { none }
  })
}

expect names_in("For (a.test), *B.Test* and bücher.test.") == ["a.test", "B.Test", "bücher.test"]
expect names_in("Done. It costs 1.50, e.g. at 192.0.2.10...").is_empty()

test "case and a final dot don't matter" {
  expect parse(each("example.com", "Example.COM", "example.com.")) == "example.com"
}

test "what isn't a name is refused" {
  expect parse(each("", ".", "a..b", ".a", "a.b..", "a b", "bücher.example", "a/b")) is none
}

test "a label has up to 63 bytes, and a name up to 253" {
  expect parse("a".repeat(63)) is not none
  expect parse("a".repeat(64)) is none
  expect parse("a.".repeat(126) + "a") is not none
  expect parse("a.".repeat(126) + "aa") is none
}
