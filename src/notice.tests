import codec
import ./mail_writer
import ./model
import ./sample_notice {
  date_header, expect_sample_notice, html_notice, multipart, problem_in, sample_body,
}
import ./samples { hour, record_of, records_of }

test "a plain notice, with either line ending" {
  expect_sample_notice("{date_header}\n{sample_body()}".replace("\n", each("\n", "\r\n")))
}

expect read_mail("Subject: =?utf-8?Q?DS_ge=C3=A4ndert?=\n\n").subject == "DS geändert"

test "the plain version of a multipart notice is decoded" {
  plain = each(
    "Content-Transfer-Encoding: base64\n\n{codec.base64(sample_body())}",
    "Content-Transfer-Encoding: quoted-printable\nContent-Type: text/plain; charset=iso-8859-1\n\n"
      + "Gr=FC=DFe\n{sample_body().replace("8 2", "8=\n 2")}",
  )
  expect_sample_notice(multipart("alternative", [plain, "Content-Type: text/html\n\n<p>Hello"]))
}

test "a notice that has only HTML is read" {
  page = "<p>Domain:&nbsp;<b>a.test</b></p><p>DS: <code>{record_of(:first)}</code></p>"
  expect_sample_notice(html_notice(page))
}

test "a notice reads the same in every style" (
  hours: model.Hour,
  first: model.Listing,
  second: model.Listing,
  quotation: model.Quotation?,
  style: mail_writer.Style,
) {
  mail = model.Mail {
    hour: hours,
    listings: [first, second],
    flaw: none,
    is_flaw_first: false,
    quotation,
    style,
  }

  expect read_mail(mail_writer.message_text(mail)).reading is :readable(notice)
    and notice.at == hour(hours)
    and notice.listings.size == 2
    and notice.listings.get("a.test")?.records == records_of(first.keys)
    and notice.listings.get("b.test")?.records == records_of(second.keys)
    and (notice.listings.get("a.test")?.longest_ttl else 0) == mail.stated_ttl(0, first) * 3600
    and (notice.listings.get("b.test")?.longest_ttl else 0) == mail.stated_ttl(1, second) * 3600
}

test "each part of the body ends its last line" {
  expect_sample_notice(multipart("mixed", ["\nDomain: a.test", "\nDS: {record_of(:first)}"]))
}

test "an attached message isn't read" {
  attached = "Content-Type: message/rfc822\n\n{date_header}\nDomain: b.test\nDS: none\n"
  expect_sample_notice(multipart("mixed", ["\n{sample_body()}", attached]))
}

test "a notice needs exactly one date, with a zone" {
  expect problem_in("Subject: DS\n\n{sample_body()}") == :no_date
  expect problem_in("{date_header}{date_header}\n{sample_body()}") == :several_dates

  date = each("soon", "1 Jan 2027 05:00", "1 Jan 2027 05:00 IST", "31 Feb 2027 05:00 +0000")
  expect problem_in("Date: {date}\n\n{sample_body()}") == :bad_date(date)
}

// The claims about `timing.safe_from` stop at that year.
test "a date from the year 10000 on is refused" {
  expect problem_in("Date: 31 Dec 9999 23:59:59 +0000\n\n{sample_body()}") is none

  date = each("31 Dec 9999 23:00 -0100", "1 Jan 10000 00:00 +0000", "1 Jan 99999 00:00 +0000")
  expect problem_in("Date: {date}\n\n{sample_body()}") == :bad_date(date)
}

test "a damaged message isn't used" {
  message = each(
    multipart("mixed", ["\n{sample_body()}"]).trim_suffix("--cut--\n"),
    multipart("mixed", ["\n{sample_body()}", "Content-Transfer-Encoding: base64\n\nRFM6I"]),
    "{date_header}Content-Transfer-Encoding: rot13\n\n{sample_body()}",
  )
  expect problem_in(message) is some(:damaged(_))
}

expect problem_in("{date_header}\nHappy New Year!") == :bad_text(:no_domain)

test "a rejection says what's wrong" {
  line = "DS: {record_of(:first)}"
  (text, reason) = each(
    ("Domain: a test", `unreadable domain name "a test"`),
    ("a.test. 2147483648 DS {record_of(:first)}", `: the TTL is over 2147483647`),
    ("Old DS: 1 2", `unreadable record "Old DS: 1 2": it isn't a DS line or a zone file's line`),
    (
      "{sample_body()}* Domain: b.test\n{line}",
      `follows "* Domain: b.test", which seems to name another domain`,
    ),
    (line, "a DS line comes before any Domain line"),
    (sample_body() + sample_body(), "it has two listings for a.test"),
    ("Domain: a.test", "it names a.test, but lists no DS record for it"),
    ("{sample_body()}DS: none", "it says both that a.test has DS records and that it has none"),
  )
  expect problem_in("{date_header}\n{text}") is some(problem)
    and problem.message().ends_with(reason)
}
