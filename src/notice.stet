// Reads one mail message as a registrar's notice.
import zone
import extra/mime
import ./domain
import ./html_text
import ./notice_text { Listing }

pub data Notice { at: Moment, listings: Map<domain.Name, Listing> }

pub type Problem =
  | damaged(Text)
  | no_date
  | several_dates
  | bad_date(Text)
  | bad_text(notice_text.Problem)

pub fn Problem.message(self) -> Text {
  match self {
    :damaged(reason) => "the message is damaged: {reason}"
    :no_date => "it has no Date header"
    :several_dates => "it has more than one Date header"
    :bad_date(date) => "\"{date}\" isn't a date with a known time zone"
    :bad_text(problem) => problem.message()
  }
}

pub type Reading = readable(Notice) | unreadable(Problem)
pub data Mail { subject: Text?, reading: Reading }

pub fn read_mail(bytes: [u8]) -> Mail {
  (message, damage) = mime.parse(bytes, mime.Limits {})
  subject = message.headers.get_text("subject")

  // A damaged message may have lost some of its records, so what's left isn't used.
  if damage.first() is some(reason) {
    return Mail { subject, reading: :unreadable(:damaged("{reason}")) }
  }

  notice = read_notice(message) catch problem {
    return Mail { subject, reading: :unreadable(problem) }
  }

  Mail { subject, reading: :readable(notice) }
}

fn read_notice(message: mime.Part) -> Notice {
  at = read_date(message.headers)
  text = read_body(message)
  listings = notice_text.parse(text) catch problem { fail Problem.bad_text(problem) }
  Notice { at, listings }
}

// A zone is never guessed, since a wrong one could pass a step that came hours too early.
fn read_date(headers: mime.Headers) -> Moment {
  dates = headers.get_all("date")
  if dates.size > 1 { fail Problem.several_dates }
  date = mime.decode_header_text(dates.first() else fail Problem.no_date)
  parsed = zone.parse_email_date(date) else fail Problem.bad_date(date)
  parsed.moment() else fail Problem.bad_date(date)
}

const no_break_space = "\u{A0}"

fn read_body(message: mime.Part) -> Text {
  var body = ""
  for part in message.body_parts("text/plain") {
    text = part.text_strict() catch reason { fail Problem.damaged("{reason}") }
    is_html = part.headers.content_type() == "text/html"
    if is_html { body.add(read_html(text)) } else { body.add(text) }
    body.push('\n')
  }

  body.replace(no_break_space, " ")
}

fn read_html(source: Str) -> Text {
  html_text.convert(source) catch unclosed {
    fail Problem.damaged("a quoted, struck-out or hidden <{unclosed.tag}> has no end tag")
  }
}
