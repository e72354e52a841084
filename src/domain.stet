// Domain names, in one spelling, so that a notice and the log agree on which domain they mean.

// A name in lower case, with no final dot.
pub type Name = Text where is_name(it)

// These limits come from RFC 1035.
const max_name_bytes = 253
const max_label_bytes = 63

fn is_label(label: Str) -> Bool {
  1 <= label.size <= max_label_bytes
    and label.bytes.all(byte => byte is 'a'..='z' | '0'..='9' | '-' | '_')
}

fn is_name(text: Str) -> Bool {
  text.size <= max_name_bytes and text.split('.').all(label => is_label(label))
}

// Reads a name in any case, with or without its final dot.
pub fn parse(text: Str) -> Name? { Name.of(text.trim_suffix(".").lower_ascii()) }

test "case and a final dot don't matter" {
  expect parse(each("example.com", "Example.COM", "example.com.")) == "example.com"
}

test "what isn't a name is refused" {
  expect parse(each("", ".", "a..b", ".a", "a.b..", "a b", "bücher.example", "a/b")) is none
}

test "a label has up to 63 bytes, and a name up to 253" {
  expect parse("a".repeat(63)) is not none
  expect parse("a".repeat(64)) is none
  expect parse("a.".repeat(126) + "a") is not none
  expect parse("a.".repeat(126) + "aa") is none
}
