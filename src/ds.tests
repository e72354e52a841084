fn parse_text(text: Str) -> Record { parse(text.words().list()) }

test "the example in RFC 4034, however its digest is spaced or cased" {
  record = parse_text(
    each(
      "60485 5 1 2BB183AF5F22588179A53B0A98631FAD1A292118",
      "60485  5 1 2bb183af5f22588179a53b0a9 8631fad1a292118",
    )
  )
  expect "{record}" == "60485 5 1 2BB183AF5F22588179A53B0A98631FAD1A292118"
}

test "each digest type has one length" {
  (digest_type, digits) = each((1, 40), (2, 64), (3, 64), (4, 96), (5, 64), (6, 64))
  start = "1 13 {digest_type} "
  expect parse_text(start + "a".repeat(digits)).digest.size == digits / 2
  expect parse_text(start + "a".repeat(digits - 1)) fails :short_digest
  expect parse_text(start + "a".repeat(digits + 1)) fails :long_digest
}

test "a bad field is named" {
  digest = "ab".repeat(32)
  expect parse_text("1 13") fails :missing_fields
  expect parse_text("{each("65536", "-1", "+1", "x")} 13 2 {digest}") fails :bad_key_tag
  expect parse_text("1 256 2 {digest}") fails :bad_algorithm
  expect parse_text("1 13 {each(0, 7, 258)} {digest}") fails :unknown_digest_type
  expect parse_text("1 13 2 {digest[1..]}g") fails :not_hex
}

test "a record reads back as it's printed" (key_tag: u16, algorithm: u8, digest: [u8; 32]) {
  record = Record { key_tag, algorithm, digest_type: 2, digest: copy digest[..] }
  expect parse_text("{record}") == record
}
