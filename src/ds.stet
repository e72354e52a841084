// DS records, as a zone file writes them: key tag, algorithm, digest type and digest (RFC 4034).
import codec

pub data Record { key_tag: u16, algorithm: u8, digest_type: u8, digest: List<u8> }

Record is Ordered

pub Record is Shown {
  fn text(self) -> Text {
    "{@key_tag} {@algorithm} {@digest_type} {codec.hex(@digest).upper_ascii()}"
  }
}

pub table Problem     | message: Str {
  missing_fields      | "expected a key tag, an algorithm, a digest type and a digest"
  bad_key_tag         | "the key tag isn't a number from 0 to 65535"
  bad_algorithm       | "the algorithm isn't a number from 0 to 255"
  unknown_digest_type | "the digest type isn't a number from 1 to 6"
  not_hex             | "the digest isn't hexadecimal"
  short_digest        | "the digest is too short for its type"
  long_digest         | "the digest is too long for its type"
}

// The digest types that IANA has assigned. A digest of any other type could be cut short unnoticed.
table digest_size(digest_type: u8) -> Int? {
  1           => 20  // SHA-1
  2           => 32  // SHA-256
  3 or 5 or 6 => 32  // GOST R 34.11-94, GOST R 34.11-2012 and SM3
  4           => 48  // SHA-384
  else        => none
}

// The digest may be split over several words, as dig prints it.
pub fn parse(words: [Str]) -> Record {
  [tag_word, algorithm_word, type_word, ..] = words else fail Problem.missing_fields
  key_tag = parse_u16(tag_word) else fail Problem.bad_key_tag
  algorithm = parse_u8(algorithm_word) else fail Problem.bad_algorithm
  digest_type = parse_u8(type_word) else fail Problem.unknown_digest_type
  size = digest_size(digest_type) else fail Problem.unknown_digest_type

  digits = words[3..].join("")
  if not is_hex(digits) { fail Problem.not_hex }
  if digits.size < 2 * size { fail Problem.short_digest }
  if digits.size > 2 * size { fail Problem.long_digest }
  digest = codec.from_hex(digits) else panic("an even number of hex digits decodes")
  Record { key_tag, algorithm, digest_type, digest }
}

pub fn is_hex(text: Str) -> Bool { text.bytes.all(byte => byte.to_digit(16) is not none) }
fn parse_u16(word: Str) -> u16? { u16.of(try word.parse_digits(10)) }
fn parse_u8(word: Str) -> u8? { u8.of(try word.parse_digits(10)) }
