import codec
import ./notice { read_mail }
import ./notice_text { parse_plain }
import ./sample_notice {
  Html, Line, date_header, expect_sample_notice, html_notice, marker, message_of, multipart,
  problem_in, sample_body,
}
import ./samples { Key, record_of, records_of }

test "quoted lines confirm nothing" {
  expect parse_plain(
    "We'll look into it.\n> Domain: a.test\n> DS: {record_of(:first)}"
  ) fails :no_domain
}

table Phrase | text: Str                   | is_marker: Bool {
  original   | "Original Message"          | true
  forwarded  | "Forwarded message"         | true
  upper      | "FORWARDED MESSAGE"         | true
  spaced     | "original \u{A0}message"    | true
  sentence   | "See your original message" | false
  labeled    | "Original message:"         | false
  plural     | "Forwarded messages"        | false
  starred    | "*Original Message*"        | false
  nothing    | ""                          | false
}

table Edge   | text: Str {
  hyphens    | "--"
  space      | " "
  tab        | "\t"
  long_dash  | "—"
  wide_space | "\u{2003}"
  zero_width | "\u{200B}"
}

test "a notice ends just at a line that has only a quotation's marker" (
  before: List<Edge>,
  phrase: Phrase,
  after: List<Edge>,
  is_retracted: Bool,
  html: Html?,
) {
  text =
    before.map(edge => edge.text).join("") + phrase.text + after.map(edge => edge.text).join("")
  lines = [
    Line { text: "Domain: a.test" },
    Line { text: "DS: {record_of(:first)}" },
    Line { text, is_retracted },
    Line { text: "DS: {record_of(:second)}" },
  ]
  keys: List<Key> = if phrase.is_marker and not is_retracted { [:first] } else { [:first, :second] }
  expect read_mail(message_of(lines, html)).reading is :readable(notice)
    and notice.listings.get("a.test")?.records == records_of(keys)
}

test "nothing that a quotation says changes its notice" (quoted: Text) {
  text = "{sample_body()}{marker}\n{quoted}"
  expect_sample_notice("{date_header}Content-Transfer-Encoding: base64\n\n{codec.base64(text)}")

  // Unless it's encoded, a Date header may be that of a message that ran into this one.
  if not quoted.lower_ascii().contains("date:") { expect_sample_notice("{date_header}\n{text}") }
}

test "the word Date in a quotation isn't taken for a header" {
  expect_sample_notice(
    "{date_header}\n{sample_body()}{marker}\n{each("From ", "Sent From Acme")}\nDate"
  )
}

test "damage counts even in a quotation" {
  text = "\n{sample_body()}{marker}\n"
  message = each(
    multipart("mixed", [text]).trim_suffix("--cut--\n"),
    multipart("mixed", [text, "Content-Transfer-Encoding: base64\n\nRFM6I"]),
    html_notice("<pre>{text}<s>Sent today"),
    "{date_header}{text}From root\n{date_header}\n{sample_body()}",
  )
  expect problem_in(message) is some(:damaged(_))
}
