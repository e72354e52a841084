import codec
import ./mail_writer
import ./model
import ./sample_notice {
  date_header, expect_sample_notice, html_notice, marker, multipart, problem_in, sample_body,
}

table Separator | text: Str {
  usual         | "From registrar@example.net Fri Jan  1 00:00:00 2027"
  thunderbird   | "From - Fri Jan 01 00:00:00 2027"
  local         | "From root"
}

test "two notices that ran together are never read as one" (
  first: model.Mail,
  second: model.Mail,
  separator: Separator,
  has_line_break: Bool,
  has_trace: Bool,
) {
  start = mail_writer.message_text(first).trim_end() + if has_line_break { "\n\n" } else { "" }
  trace = if has_trace { "Received: by example.net;\r\n 1 Jan 2027 00:00 +0000\r\n" } else { "" }
  expect problem_in("{start}{separator.text}\n{trace}{mail_writer.message_text(second)}")
    is some(:damaged(_))
}

table OtherField | text: Str {
  from           | "From: Acme <r@r.example>\n"
  folded         | "References:\n <a@r.example>\n <b@r.example>\n"
  crlf           | "To: ann@a.test\r\n"
}

// The start of a message's header, which its Date field comes before or after.
data Fields { others: List<OtherField>, subject_at: u8, is_upper: Bool }

fn Fields.text(self) -> Text {
  var lines = @others.map(field => copy field.text)
  lines.insert(Int(@subject_at) % (lines.size + 1), "Subject: DS update\n")
  if @is_upper { lines.join("").upper_ascii() } else { lines.join("") }
}

test "whatever comes between two notices, the first is rejected unless it ends in a quotation" (
  first: model.Mail,
  joint: Text,
  fields: Fields,
  is_date_first: Bool,
  second: model.Mail,
) {
  if first.ends_in_quotation() { return }
  if ["original", "forwarded"].any(word => joint.lower_ascii().contains(word)) { return }

  (date, some(rest)) = mail_writer.message_text(second).cut('\n') else panic("it has a header")
  header = if is_date_first { "{date}\n{fields.text()}" } else { "{fields.text()}{date}\n" }
  expect problem_in("{mail_writer.message_text(first)}{joint}\n{header}{rest}")
    == :damaged(:run_into)
}

table BodyLine   | text: Str {
  date           | "Date: 9 Jan 2027"
  lower_date     | "date:today"
  subject        | "Subject: DS"
  upper_subject  | "SUBJECT:"
  blank          | ""
  spaces         | " \t"
  prose          | "Its Date: and Subject: are below"
  longer         | "Dated: today"
  quoted_date    | "> Date: 9 Jan 2027"
  quoted_subject | "> Subject: DS"
  marker         | "-----Original Message-----"
}

table Place      | is_own: Bool {
  text           | true
  base64         | true
  html           | true
  html_breaks    | true
  later_part     | true
  preamble       | true
  epilogue       | true
  inner_epilogue | true
  blockquote     | false
  quoted_part    | false
  attached_file  | false
  named_file     | false
  attached_parts | false
  attached_mail  | false
}

// A sound notice, with `text` in that place.
fn Place.notice_with(self, text: Str) -> Text {
  own: Text = "\n{sample_body()}"
  page = html_notice("<pre>{sample_body()}</pre>")
  inner = "Content-Type: multipart/mixed; boundary=in\n\n--in\n\n"
  match self {
    :text => "{date_header}{own}{text}"
    :base64 =>
      "{date_header}Content-Transfer-Encoding: base64\n\n{codec.base64(sample_body() + text)}"
    :html => "{page}<pre>\n{text}</pre>"
    :html_breaks => "{page}<p>{text.replace("\n", "<br>")}</p>"
    :later_part => multipart("mixed", [own, "\n{text}"])
    :preamble => multipart("mixed", [own]).replace("=cut\n\n", "=cut\n\n{text}\n")
    :epilogue => multipart("mixed", ["{own}{marker}"]) + text
    :inner_epilogue => multipart("mixed", ["{inner}{own}--in--\n{text}"])
    :blockquote => "{page}<blockquote><pre>\n{text}</pre></blockquote>"
    :quoted_part => multipart("mixed", ["{own}{marker}", "\n{text}"])
    :attached_file => multipart("mixed", [own, "Content-Disposition: attachment\n\n{text}"])
    :named_file => multipart("mixed", [own, "Content-Type: text/plain; name=a.txt\n\n{text}"])
    :attached_parts =>
      multipart("mixed", [own, "Content-Disposition: attachment\n{inner}{text}\n--in--"])
    :attached_mail => multipart("mixed", [own, "Content-Type: message/rfc822\n\nTo: a\n\n{text}"])
  }
}

test "a notice is rejected just if a paragraph of its own has both Date and Subject lines" (
  lines: List<BodyLine>,
  has_crlf: Bool,
) {
  place = each(Place.all)
  text = place.notice_with(lines.map(line => line.text).join("\n"))
  message = if has_crlf { text.replace("\n", "\r\n") } else { text }

  unquoted = lines[..lines.find(:marker) else lines.size]
  has_both = unquoted.split_where(line => line is :blank | :spaces).any(paragraph => {
    paragraph.any(line => line is :date | :lower_date)
      and paragraph.any(line => line is :subject | :upper_subject)
  })

  if place.is_own and has_both {
    expect problem_in(message) == :damaged(:run_into)
  } else {
    expect_sample_notice(message)
  }
}

test "an appended message is found in whatever state it finds the one before" {
  page = "Content-Type: text/html\n\n<pre>{sample_body()}</pre>"
  start = each(
    "{page}<p sty",
    "{page}<!--",
    "{page}<blockquote>",
    "{page}<blockquote><p>{marker}</p></blockquote>",
    "Content-Type: text/plain; charset=utf-16le\n\nD\u{0}",
  )
  expect problem_in("{date_header}{start}\n{date_header}Subject: DS\n\n{sample_body()}")
    == :damaged(:run_into)
}

test "an appended message with a quotation is found after a <pre> that never ends" {
  header = "Subject: DS\nReferences:\n <a@r.example>\n{date_header}"
  expect problem_in(html_notice("<pre>{sample_body()}{header}\n{marker}\n")) == :damaged(:run_into)
}

test "broken MIME is reported ahead of a mere separator, but not of a second header" {
  start =
    multipart("mixed", ["\n{sample_body()}"]).trim_suffix("--cut--\n") + "From root\n{date_header}"
  expect problem_in(start) is some(:damaged(:bad_mime(_)))
  expect problem_in("{start}Subject: DS\n") == :damaged(:run_into)
}

test "prose may begin with From, and give a date" {
  prose = each("From now on it holds:\nDate: 1 Jan 2027", "From Acme\n\nDate: 1 Jan 2027")
  expect_sample_notice("{date_header}\n{prose}\n{sample_body()}")
}
