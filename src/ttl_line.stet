// Reads a TTL that a notice gives on a line of its own.
import unicode
import ./record_line { is_number }
import ./timing { TtlSeconds }

// `TTL: N` is a field, and `$TTL N` is a directive.
pub type Kind = field | directive

pub data TtlLine { kind: Kind, seconds: TtlSeconds }
pub data TooLong {}

// Returns none if the line is in neither form.
pub fn parse(line: Str) -> TtlLine? {
  (kind, rest) = try split_label(line.cut(';').0)
  value = rest.trim().lower_ascii()
  digits = value.trim_suffix("seconds").trim_end()
  if not is_number(digits) { return none }

  seconds = timing.parse_ttl(digits) else fail TooLong {}
  TtlLine { kind, seconds }
}

fn split_label(line: Str) -> (Kind, Str)? {
  if line.cut(':') is (label, some(value)) and label.trim().equals_no_case_ascii("ttl") {
    return (:field, value)
  }

  (word, value) = unicode.split_prefix_where(line, char => not char.is_space())
  if word.equals_no_case_ascii("$ttl") { (:directive, value) } else { none }
}
