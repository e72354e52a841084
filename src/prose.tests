import codec
import ./mail_writer
import ./notice { read_mail }
import ./notice_text { expect_records, parse_plain }
import ./sample_notice {
  Html, Line, date_header, expect_sample_notice, html_notice, message_of, problem_in, sample_body,
}
import ./samples { Key, record_of, records_of }

test "a record that's on neither a DS line nor a zone file's line fails the notice" {
  line = each(
    "Removed: a.test. IN DS {record_of(:second)}",
    "a.test. 1d IN DS {record_of(:second)}",
    "86400 IN DS {record_of(:second)}",
    "Next: a.test. IN DS pending",
    "DS: {record_of(:twin)}; {record_of(:second)}",
    "Old DS: 22222 13 2 BB",
    "{record_of(:second)}",
    "We added {record_of(:second)}.",
  )
  expect parse_plain("Domain: a.test\nDS: {record_of(:first)}\n{line}") fails :stray_record(line)
}

test "a record with punctuation, names for its numbers or a line for each field fails the notice" {
  digest = "B2".repeat(32)
  lines = each(
    "22222, 13, 2, {digest}",
    "| 22222 | 13 | 2 | {digest} |",
    "We added (22222 13 2 {digest}).",
    "We added 22222 13 2\n{digest}",
    "DS 2: 22222 ECDSAP256SHA256 SHA-256 {digest}",
    "Key tag: 22222\nAlgorithm: 13\nDigest type: 2\nDigest: {digest}",
    "- DS: pending",
    "* Domain: b.test\n* DS: none",
  )
  expect parse_plain("Domain: a.test\nDS: {record_of(:first)}\n{lines}") fails :stray_record(_)
}

type PieceSize = Int where 1 <= it <= 64

table Joint | text: Str {
  space     | " "
  comma     | ", "
  bar       | "|"
  colon     | ":"
  bracket   | " ("
  quote     | "”"
  line      | "\n  "
  paragraph | "\n\n"
}

table Lead | text: Str {
  nothing  | ""
  prose    | "We also hold"
  label    | "Digest:"
  comment  | "DS: {record_of(:first)} ;"
  ds_line  | "DS:"
}

test "a digest is never passed over, however it's set out" (
  lead: Lead,
  fields: [Joint?; 3],
  joint: Joint,
  piece_size: PieceSize,
  is_upper: Bool,
) {
  record = record_of(:second)
  var text = "Domain: a.test\nDS: {record_of(:first)}\n{lead.text} "
  for index, number in ["{record.key_tag}", "13", "2"] {
    if fields[index] is some(after) { text.add(number + after.text) }
  }

  digits = if is_upper { codec.hex(record.digest).upper_ascii() } else { codec.hex(record.digest) }
  text.add(digits.bytes.chunks(piece_size).map(piece => piece.utf8_lossy()).join(joint.text))
  listings = parse_plain(text) catch _ { return }
  expect listings.get("a.test")?.records == records_of([:first, :second])
}

test "a record can't hide in the comment after DS: none" {
  line = "DS: none; {record_of(:first)}"
  expect parse_plain("Domain: a.test\n{line}") fails :stray_record(line)
  expect_records("Domain: a.test\nDS: none; as you asked", [("a.test", [])])
}

test "dates, numbers and links aren't digests" {
  line = each(
    "Dates: 2026-01-04 14:30:00, 2027-01-04 14:30:00, 2028-01-04 14:30:00",
    "Order 3f2b8c1e-9d4a-4e6f-b7a0-c5d1e2f3a4b5, call +1 555 0100",
    "Unsubscribe: https://registrar.example/?token={"B2".repeat(32)}",
  )
  expect_records("Domain: a.test\nDS: {record_of(:first)}\n{line}", [("a.test", [:first])])
}

test "the notes on several records don't add up to a digest" {
  lines = "DS: {record_of(:first)} ; added 2027-01-04 14:30:00\n".repeat(3)
  expect_records("Domain: a.test\n{lines}", [("a.test", [:first])])
}

test "prose about DS records isn't a record" {
  line =
    each("a.test DS records changed", "Change in DS records", "DS 11111 is new", "Call 1 555 0100")
  expect_records("Domain: a.test\nDS: {record_of(:first)}\n{line}", [("a.test", [:first])])
}

test "a domain that's named in another form doesn't give its records to the one before" {
  first = "Domain: a.test\nDS: {record_of(:first)}"
  line = each(
    "* Domain: c.test",
    "Second domain name: C.test.",
    "\u{2003}Domain: c.test",
    "ThanksDomain: c.test",  // from HTML blocks that ran together
  )
  expect parse_plain("{first}\n{line}\nDS: {record_of(:second)}") fails :stray_domain(line)

  // It's just prose if no DS line depends on it.
  expect_records("{first}\n{line}", [("a.test", [:first])])
  expect_records("{first}\n{line}\nDomain: b.test\nDS: none", [
    ("a.test", [:first]),
    ("b.test", []),
  ])
}

test "a domain in a sentence, a heading or a quotation doesn't give its records to the one before" {
  line = each(
    "The records for c.test are now:",
    "c.test",
    "Zone: c.test",
    "* Domain: c.test (renewed)",
    "* Domain: bücher.test",
    "> Domain: c.test",
    "; c.test",
    "c.test. IN DS {record_of(:twin)}",
  )
  text = "Domain: a.test\nDS: {record_of(:first)}\n{line}\nDS: {record_of(:second)}"
  expect parse_plain(text) fails :stray_domain(line)
}

test "prose that names no other domain may come between a domain and its records" {
  line = each(
    "Your domain: A.test",
    "Manage your domain: https://c.test/",
    "Parent domain: test",
    "Changed by ann@c.test",
    "Name Server: ns1.c.test",
  )
  expect_records("Domain: a.test\n{line}\nDS: {record_of(:first)}", [("a.test", [:first])])
}

test "a struck-out domain doesn't give its records to the one before" {
  page = "<pre>{sample_body()}<s>Domain: c.test</s>\nDS: {record_of(:second)}"
  expect problem_in(html_notice(page)) is some(:bad_text(:stray_domain(_)))
}

table Mention | text: Str            | is_own: Bool {
  own         | "a.test"             | true
  own_spelled | "A.Test."            | true
  other       | "c.test"             | false
  child       | "x.a.test"           | false
  longer      | "a.test.example"     | false
  hyphenated  | "b-a.test"           | false
  accented    | "üa.test"            | false
  cyrillic    | "пример.рф"          | false
  encoded     | "xn--e1afm.xn--p1ai" | false
}

// What may come on either side of a name in a line.
table Filler | text: Str {
  space      | " "
  words      | " and now for "
  label      | " zone:"
  bracket    | "("
  emphasis   | "*"
  quote      | "“"
  comma      | ","
  semicolon  | ";"
  arrow      | "> "
  link       | " https://registrar.example/help "
}

test "a DS line counts for a domain just if no other was named in between" (
  mention: Mention,
  before: List<Filler>,
  after: List<Filler>,
  retraction: mail_writer.Retraction?,
) {
  line =
    before.map(each => each.text).join("") + mention.text + after.map(each => each.text).join("")
  last = "DS: {record_of(:second)}"
  message = match retraction {
    none => "{date_header}\n{sample_body()}{line}\n{last}"
    some(:comment) => return  // It's no part of the notice's text.
    some(tags) => html_notice(
      "<style>.old \{ text-decoration: line-through }</style>"
        + "<pre>{sample_body()}{tags.start}{line}{tags.end}\n{last}"
    )
  }

  reading = read_mail(message).reading
  if mention.is_own {
    expect reading is :readable(notice)
      and notice.listings.get("a.test")?.records == records_of([:first, :second])
  } else {
    expect reading is :unreadable(_)
  }
}

table Label    | text: Str         | is_passed_over: Bool {
  name_server  | "Name server:"    | true
  nameserver   | "Nameserver:"     | true
  name_servers | "Name servers:"   | true
  nameservers  | "Nameservers :"   | true
  ns           | "NS:"             | true
  registrar    | "Registrar:"      | true
  nothing      | ""                | false
  no_colon     | "Name servers"    | false
  longer       | "Registrar zone:" | false
  ending       | "DNS:"            | false
}

test "a name between a domain and its records is passed over just after certain labels" (
  details: List<(Label, Mention)>,
  is_upper: Bool,
  html: Html?,
) {
  var lines: List<Line> = [Line { text: "Domain: a.test" }]
  for (label, mention) in details {
    start = if is_upper { label.text.upper_ascii() } else { label.text }
    lines.push(Line { text: "{start} {mention.text}" })
  }

  message = message_of(lines + [Line { text: "DS: {record_of(:first)}" }], html)
  if details.all(((label, mention)) => label.is_passed_over or mention.is_own) {
    expect_sample_notice(message)
  } else {
    expect problem_in(message) is some(:bad_text(:stray_domain(_)))
  }
}

test "a name server's or registrar's label hides neither a record nor the next line's names" {
  label = each(Label.all.filter(label => label.is_passed_over)).text
  expect problem_in("{date_header}\n{sample_body()}{label} {record_of(:second)}")
    is some(:bad_text(:stray_record(_)))
  expect problem_in("{date_header}\n{sample_body()}{label}\n  c.test\nDS: {record_of(:second)}")
    == :bad_text(:stray_domain("c.test"))
}
