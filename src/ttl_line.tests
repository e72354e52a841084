import ./notice { read_mail }
import ./notice_text { parse_plain }
import ./sample_notice { Html, Line, html_notice, message_of, problem_in }
import ./samples { record_of }

fn ttl_in(message: Str) -> Int? {
  :readable(notice) = read_mail(message).reading else panic("the notice is sound")
  notice.listings.get("a.test")?.longest_ttl
}

test "a $TTL line is for the zone file's records that give no TTL, until the next one" {
  record = record_of(:first)
  text = """
    a.test. IN DS {record}
    $TTL 900
    b.test. IN DS {record}
    c.test. 5 IN DS {record}
    Domain: d.test
    DS: {record}
    $TTL 60
    $TTL 1d
    e.test. IN DS {record}
    """
  expect parse_plain(text).values().map(listing => listing.longest_ttl) == [none, 900, 5, none, 60]
}

test "a TTL line is for the Domain line above it, or else for every domain" {
  record = record_of(:first)
  text = """
    a.test. IN DS {record}
    TTL: 60
    TTL: 5
    Domain: b.test
    DS: none
    c.test. IN DS {record}
    TTL: 900
    """
  expect parse_plain(text).values().map(listing => listing.longest_ttl) == [60, 900, 60]
}

table TtlForm | text: Str          | is_read: Bool {
  bare        | "#"                | true
  seconds     | "# seconds"        | true
  upper       | "0#\tSECONDS"      | true
  comment     | "# ; as agreed"    | true
  nothing     | ""                 | false
  unit        | "#s"               | false
  hours       | "# hours"          | false
  remark      | "# seconds, or so" | false
  signed      | "+#"               | false
  grouped     | "#,000"            | false
}

table TtlLabel    | text: Str {
  line            | "TTL: "
  lower_line      | "ttl :"
  directive       | "$TTL "
  lower_directive | "$ttl\t"
}

test "a TTL line counts just if it's in one of the two forms, and isn't retracted" (
  label: TtlLabel,
  form: TtlForm,
  is_retracted: Bool,
  html: Html?,
) {
  seconds = each("0", "2147483647", "2147483648", "9".repeat(25))
  text = label.text + form.text.replace("#", seconds)
  record = Line { text: "a.test. IN DS {record_of(:first)}" }
  message = message_of([Line { text, is_retracted }, record], html)
  if is_retracted or not form.is_read {
    expect ttl_in(message) is none
  } else if seconds is "0" | "2147483647" {
    expect ttl_in(message) == seconds.to_int()
  } else {
    expect problem_in(message) is some(:bad_text(:bad_ttl(_)))
  }
}

test "a TTL line counts unless a style sheet surely hides it, and doesn't reject the notice" {
  (rules, counts) = each(
    (".x \{ display: none }", false),
    ("#gone \{ text-decoration: line-through }", false),
    ("div.x p \{ visibility: hidden }", false),
    ("@media (max-width: 600px) \{ .x \{ display: none } }", true),
    (".x \{ display: none } @media (max-width: 600px) \{ .x \{ display: block } }", true),
    ("pre .x \{ display: none }", true),
    ("</style><style media=print>.x \{ display: none }", true),
  )
  line = "<div class=x id=gone><p>{each(TtlLabel.all).text}60</p></div>"
  page = "<style>{rules}</style>{line}<pre>a.test. IN DS {record_of(:first)}</pre>"
  expect ttl_in(html_notice(page)) == if counts { 60 } else { none }
}
