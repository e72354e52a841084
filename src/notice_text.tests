import ./samples { Key, record_of, records_of }

pub fn parse_plain(text: Str) -> Listings { parse(Body { text }) }

pub fn expect_records(text: Str, expected: [(Str, List<Key>)]) {
  listings = parse_plain(text)
  expect listings.size == expected.size
  for (name, keys) in expected { expect listings.get(name)?.records == records_of(keys) }
}

test "a notice may list several domains among its prose" {
  text = """
    Dear customer: the DS records below are now in the parent zone.

    Domain: Example.COM.
    DS: {record_of(:first)}
      ds record : {record_of(:second)}\r
    DS: {record_of(:first)}

    Domain name: example.org
    DS: None
    """
  expect_records(text, [("example.com", [:first, :second]), ("example.org", [])])
}

test "one unreadable record fails the whole notice" {
  expect parse_plain(
    "Domain: a.test\nDS: {record_of(:first)}\nDomain: b.test\nDS: 1 13 2 AB"
  ) fails :bad_record("DS: 1 13 2 AB", :short_digest)
}

test "a listing that's unclear is refused" {
  line = "DS: {record_of(:first)}"
  expect parse_plain("Domain: a test\n{line}") fails :bad_name("a test")
  expect parse_plain("{line}\nDomain: a.test") fails :record_without_domain
  expect parse_plain("Domain: a.test\n{line}\nDomain: A.test\n{line}") fails :named_twice("a.test")
  expect parse_plain("Domain: a.test\nIt's time to renew.") fails :no_records("a.test")
  expect parse_plain("Domain: a.test\n{line}\nDS: none") fails :none_and_records("a.test")
}

test "a zone file's line names its own domain" {
  start = each(
    "a.test. 86400 IN DS",
    "A.test\tin\t60\tds",
    "a.test IN DS",
    "a.test 60 DS",
    "a.test in ds",
    "a.test DS",
  )
  line = "{start} {each("{record_of(:first)}", "( {record_of(:first)}) ; note: the new key")}"
  expect_records(";a.test. IN DS\n{line}", [("a.test", [:first])])
  expect_records(each("Domain: a.test\n{line}", "{line}\nDomain: a.test"), [("a.test", [:first])])
}

test "a listing's TTL is the longest that any of its records states" {
  (one, two, three) = each((60, 5, 1), (5, 60, 1), (1, 5, 60))
  text = [one, two, three].map(ttl => "a.test. {ttl} IN DS {record_of(:first)}").join("\n")
  expect parse_plain(text).get("a.test")?.longest_ttl == 60
}

test "a zone file's line that can't be read fails the notice" {
  expect parse_plain("a.test. IN DS pending") fails :bad_record(
    "a.test. IN DS pending",
    :missing_fields,
  )
  expect parse_plain("a..test. IN DS {record_of(:first)}") fails :bad_name("a..test.")
  expect parse_plain("a.test. 2147483648 IN DS {record_of(:first)}") fails :bad_ttl(_)
}

test "a digest that's too long isn't cut short where it's wrapped" {
  text = "Domain: a.test\nDS: 22222 13 1 {"B2".repeat(20)}\n  {"B2".repeat(12)}"
  expect parse_plain(text) fails :bad_record(_, :long_digest)
}

test "a digest may be wrapped at any point" {
  record = "{record_of(:first)}"
  at = each(record.size - 64..record.size)
  wrapped = "{record[..at]} \n  {record[at..]}"
  text = each("Domain: a.test\nDS: {wrapped}\nAbe", "a.test. IN DS ( {wrapped} )")
  expect_records(text, [("a.test", [:first])])
}

test "a short digest isn't finished by prose, or from past a blank line" {
  line = "DS: 1 13 2 {"A".repeat(62)}"
  expect parse_plain("Domain: a.test\n{line}\n{each("Be well", "\nAA")}") fails :bad_record(
    _, :short_digest,
  )
}
