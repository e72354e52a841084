import codec
import ./samples { Key, record_of, records_of }

pub fn parse_plain(text: Str) -> Listings { parse(Body { text }) }

pub fn expect_records(text: Str, expected: [(Str, List<Key>)]) {
  listings = parse_plain(text)
  expect listings.size == expected.size
  for (name, keys) in expected { expect listings.get(name)?.records == records_of(keys) }
}

test "a notice may list several domains among its prose" {
  text = """
    Dear customer: the DS records below are now in the parent zone.

    Domain: Example.COM.
    DS: {record_of(:first)}
      ds record : {record_of(:second)}\r
    DS: {record_of(:first)}

    Domain name: example.org
    DS: None
    """
  expect_records(text, [("example.com", [:first, :second]), ("example.org", [])])
}

test "quoted lines confirm nothing" {
  expect parse_plain(
    "We'll look into it.\n> Domain: a.test\n> DS: {record_of(:first)}"
  ) fails :no_domain
}

test "one unreadable record fails the whole notice" {
  expect parse_plain(
    "Domain: a.test\nDS: {record_of(:first)}\nDomain: b.test\nDS: 1 13 2 AB"
  ) fails :bad_record("DS: 1 13 2 AB", :short_digest)
}

test "a listing that's unclear is refused" {
  line = "DS: {record_of(:first)}"
  expect parse_plain("Domain: a test\n{line}") fails :bad_name("a test")
  expect parse_plain("{line}\nDomain: a.test") fails :record_without_domain
  expect parse_plain("Domain: a.test\n{line}\nDomain: A.test\n{line}") fails :named_twice("a.test")
  expect parse_plain("Domain: a.test\nIt's time to renew.") fails :no_records("a.test")
  expect parse_plain("Domain: a.test\n{line}\nDS: none") fails :none_and_records("a.test")
}

test "a zone file's line names its own domain" {
  start = each(
    "a.test. 86400 IN DS",
    "A.test\tin\t60\tds",
    "a.test IN DS",
    "a.test 60 DS",
    "a.test in ds",
    "a.test DS",
  )
  line = "{start} {each("{record_of(:first)}", "( {record_of(:first)}) ; note: the new key")}"
  expect_records(";a.test. IN DS\n{line}", [("a.test", [:first])])
  expect_records(each("Domain: a.test\n{line}", "{line}\nDomain: a.test"), [("a.test", [:first])])
}

test "a listing's TTL is the longest that any of its records states" {
  (one, two, three) = each((60, 5, 1), (5, 60, 1), (1, 5, 60))
  text = [one, two, three].map(ttl => "a.test. {ttl} IN DS {record_of(:first)}").join("\n")
  expect parse_plain(text).get("a.test")?.longest_ttl == 60
}

test "a $TTL line is for the zone file's records that give no TTL, until the next one" {
  record = record_of(:first)
  text = """
    a.test. IN DS {record}
    $TTL 900
    b.test. IN DS {record}
    c.test. 5 IN DS {record}
    Domain: d.test
    DS: {record}
    $TTL 60
    $TTL 1d
    e.test. IN DS {record}
    """
  expect parse_plain(text).values().map(listing => listing.longest_ttl) == [none, 900, 5, none, 60]
}

test "a TTL line is for the Domain line above it, or else for every domain" {
  record = record_of(:first)
  text = """
    a.test. IN DS {record}
    TTL: 60
    TTL: 5
    Domain: b.test
    DS: none
    c.test. IN DS {record}
    TTL: 900
    """
  expect parse_plain(text).values().map(listing => listing.longest_ttl) == [60, 900, 60]
}

test "a zone file's line may be unreadable too" {
  expect parse_plain("a.test. IN DS pending") fails :bad_record(
    "a.test. IN DS pending",
    :missing_fields,
  )
  expect parse_plain("a..test. IN DS {record_of(:first)}") fails :bad_name("a..test.")
  expect parse_plain("a.test. 2147483648 IN DS {record_of(:first)}") fails :bad_ttl(_)
}

test "a record in any other form fails the notice" {
  line = each(
    "Removed: a.test. IN DS {record_of(:second)}",
    "a.test. 1d IN DS {record_of(:second)}",
    "86400 IN DS {record_of(:second)}",
    "Next: a.test. IN DS pending",
    "DS: {record_of(:twin)}; {record_of(:second)}",
    "Old DS: 22222 13 2 BB",
    "{record_of(:second)}",
    "We added {record_of(:second)}.",
  )
  expect parse_plain("Domain: a.test\nDS: {record_of(:first)}\n{line}") fails :stray_record(line)
}

test "so does one with punctuation, names for its numbers or a line for each field" {
  digest = "B2".repeat(32)
  lines = each(
    "22222, 13, 2, {digest}",
    "| 22222 | 13 | 2 | {digest} |",
    "We added (22222 13 2 {digest}).",
    "We added 22222 13 2\n{digest}",
    "DS 2: 22222 ECDSAP256SHA256 SHA-256 {digest}",
    "Key tag: 22222\nAlgorithm: 13\nDigest type: 2\nDigest: {digest}",
    "- DS: pending",
    "* Domain: b.test\n* DS: none",
  )
  expect parse_plain("Domain: a.test\nDS: {record_of(:first)}\n{lines}") fails :stray_record(_)
}

type PieceSize = Int where 1 <= it <= 64

table Joint | text: Str {
  space     | " "
  comma     | ", "
  bar       | "|"
  colon     | ":"
  bracket   | " ("
  quote     | "”"
  line      | "\n  "
  paragraph | "\n\n"
}

table Lead | text: Str {
  nothing  | ""
  prose    | "We also hold"
  label    | "Digest:"
  comment  | "DS: {record_of(:first)} ;"
  ds_line  | "DS:"
}

test "a digest is never passed over, however it's set out" (
  lead: Lead,
  fields: [Joint?; 3],
  joint: Joint,
  piece_size: PieceSize,
  is_upper: Bool,
) {
  record = record_of(:second)
  var text = "Domain: a.test\nDS: {record_of(:first)}\n{lead.text} "
  for index, number in ["{record.key_tag}", "13", "2"] {
    if fields[index] is some(after) { text.add(number + after.text) }
  }

  digits = if is_upper { codec.hex(record.digest).upper_ascii() } else { codec.hex(record.digest) }
  text.add(digits.bytes.chunks(piece_size).map(piece => piece.utf8_lossy()).join(joint.text))
  listings = parse_plain(text) catch _ { return }
  expect listings.get("a.test")?.records == records_of([:first, :second])
}

test "a digest that's too long isn't cut short where it's wrapped" {
  text = "Domain: a.test\nDS: 22222 13 1 {"B2".repeat(20)}\n  {"B2".repeat(12)}"
  expect parse_plain(text) fails :bad_record(_, :long_digest)
}

test "a record can't hide in the comment after DS: none" {
  line = "DS: none; {record_of(:first)}"
  expect parse_plain("Domain: a.test\n{line}") fails :stray_record(line)
  expect_records("Domain: a.test\nDS: none; as you asked", [("a.test", [])])
}

test "a domain that's named in another form doesn't give its records to the one before" {
  first = "Domain: a.test\nDS: {record_of(:first)}"
  line = each(
    "* Domain: c.test",
    "Second domain name: C.test.",
    "\u{2003}Domain: c.test",
    "ThanksDomain: c.test",  // from HTML blocks that ran together
  )
  expect parse_plain("{first}\n{line}\nDS: {record_of(:second)}") fails :stray_domain(line)

  // It's just prose if no DS line depends on it.
  expect_records("{first}\n{line}", [("a.test", [:first])])
  expect_records("{first}\n{line}\nDomain: b.test\nDS: none", [
    ("a.test", [:first]),
    ("b.test", []),
  ])
}

test "nor does one that's named in a sentence, a heading or a quotation" {
  line = each(
    "The records for c.test are now:",
    "c.test",
    "Zone: c.test",
    "* Domain: c.test (renewed)",
    "* Domain: bücher.test",
    "> Domain: c.test",
    "; c.test",
    "c.test. IN DS {record_of(:twin)}",
  )
  text = "Domain: a.test\nDS: {record_of(:first)}\n{line}\nDS: {record_of(:second)}"
  expect parse_plain(text) fails :stray_domain(line)
}

test "prose that names no other domain may come between a domain and its records" {
  line = each(
    "Your domain: A.test",
    "Manage your domain: https://c.test/",
    "Parent domain: test",
    "Changed by ann@c.test",
    "Name Server: ns1.c.test",
  )
  expect_records("Domain: a.test\n{line}\nDS: {record_of(:first)}", [("a.test", [:first])])
}

test "dates, numbers and links aren't digests" {
  line = each(
    "Dates: 2026-01-04 14:30:00, 2027-01-04 14:30:00, 2028-01-04 14:30:00",
    "Order 3f2b8c1e-9d4a-4e6f-b7a0-c5d1e2f3a4b5, call +1 555 0100",
    "Unsubscribe: https://registrar.example/?token={"B2".repeat(32)}",
  )
  expect_records("Domain: a.test\nDS: {record_of(:first)}\n{line}", [("a.test", [:first])])
}

test "the notes on several records don't add up to a digest" {
  lines = "DS: {record_of(:first)} ; added 2027-01-04 14:30:00\n".repeat(3)
  expect_records("Domain: a.test\n{lines}", [("a.test", [:first])])
}

test "prose about DS records isn't a record" {
  line =
    each("a.test DS records changed", "Change in DS records", "DS 11111 is new", "Call 1 555 0100")
  expect_records("Domain: a.test\nDS: {record_of(:first)}\n{line}", [("a.test", [:first])])
}

test "a digest may be wrapped at any point" {
  record = "{record_of(:first)}"
  at = each(record.size - 64..record.size)
  wrapped = "{record[..at]} \n  {record[at..]}"
  text = each("Domain: a.test\nDS: {wrapped}\nAbe", "a.test. IN DS ( {wrapped} )")
  expect_records(text, [("a.test", [:first])])
}

test "a short digest isn't finished by prose, or from past a blank line" {
  line = "DS: 1 13 2 {"A".repeat(62)}"
  expect parse_plain("Domain: a.test\n{line}\n{each("Be well", "\nAA")}") fails :bad_record(
    _, :short_digest,
  )
}
