import ./samples { Key, record_of, records_of }

fn expect_records(text: Str, expected: [(Str, List<Key>)]) {
  listings = parse(text)
  expect listings.size == expected.size
  for (name, keys) in expected { expect listings.get(name)?.records == records_of(keys) }
}

test "a notice may list several domains among its prose" {
  text = """
    Dear customer: the DS records below are now in the parent zone.

    Domain: Example.COM.
    DS: {record_of(:first)}
      ds record : {record_of(:second)}\r
    DS: {record_of(:first)}

    Domain name: example.org
    DS: None
    """
  expect_records(text, [("example.com", [:first, :second]), ("example.org", [])])
}

test "quoted lines confirm nothing" {
  expect parse("We'll look into it.\n> Domain: a.test\n> DS: {record_of(:first)}") fails :no_domain
}

test "one unreadable record fails the whole notice" {
  expect parse(
    "Domain: a.test\nDS: {record_of(:first)}\nDomain: b.test\nDS: 1 13 2 AB"
  ) fails :bad_record("DS: 1 13 2 AB", :short_digest)
}

test "a listing that's unclear is refused" {
  line = "DS: {record_of(:first)}"
  expect parse("Domain: a test\n{line}") fails :bad_name("a test")
  expect parse("{line}\nDomain: a.test") fails :record_without_domain
  expect parse("Domain: a.test\n{line}\nDomain: A.test\n{line}") fails :named_twice("a.test")
  expect parse("Domain: a.test\nIt's time to renew.") fails :no_records("a.test")
  expect parse("Domain: a.test\n{line}\nDS: none") fails :none_and_records("a.test")
}
