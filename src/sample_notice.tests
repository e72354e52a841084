// Writes and reads single notices, for the tests of the modules that read one.
import ./listing { Listing }
import ./mail_writer
import ./notice { Problem, read_mail }
import ./samples { hour, record_of, records_of }

pub const date_header = "Date: Fri, 1 Jan 2027 05:00:00 +0200\n"
pub const marker = "-----Original Message-----"

pub fn sample_body() -> Text { "Domain: a.test\nDS: {record_of(:first)}\n" }

pub fn html_notice(page: Str) -> Text { "{date_header}Content-Type: text/html\n\n{page}" }

pub fn multipart(kind: Str, parts: [Text]) -> Text {
  var message = "{date_header}Content-Type: multipart/{kind}; boundary=cut\n\n"
  for part in parts { message.add("--cut\n{part}\n") }
  message + "--cut--\n"
}

pub data Line { text: Text, is_retracted: Bool = false }
pub data Html { markup: mail_writer.Markup, retraction: mail_writer.Retraction }

// Writes plain text if there's no `html`, and then a line that's retracted is quoted.
pub fn message_of(lines: [Line], html: Html?) -> Text {
  some(Html { markup, retraction }) = html else {
    shown = lines.map(line => if line.is_retracted { "> {line.text}" } else { line.text })
    return "{date_header}\n{shown.join("\n")}"
  }

  var page = "<style>.old \{ text-decoration: line-through } .lines \{ white-space: pre }</style>"
  for line in lines {
    page.add(
      if line.is_retracted {
        "<div>{retraction.start}{line.text}{retraction.end}</div>"
      } else {
        markup.start + line.text + markup.end
      }
    )
  }

  html_notice(page)
}

pub fn expect_sample_notice(message: Str) {
  listing = Listing { records: records_of([:first]) }
  expect read_mail(message).reading is :readable(notice)
    and notice.at == hour(3)
    and notice.listings.size == 1
    and notice.listings.get("a.test") == listing
}

pub fn problem_in(message: Str) -> Problem? {
  if read_mail(message).reading is :unreadable(problem) { problem } else { none }
}

// Reads an HTML notice that has `markup` above its one DS line.
pub fn reading_below(markup: Str, entry: Str = "{record_of(:first)}") -> notice.Reading {
  read_mail(html_notice("{markup}<p>Domain: a.test</p><p>DS: {entry}</p>")).reading
}
