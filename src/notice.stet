// Reads one mail message as a registrar's notice.
import zone
import extra/mime
import ./body { Body }
import ./heading { LaidOut }
import ./html_text { Readings }
import ./listing { Listings }
import ./notice_text
import ./run_in

pub data Notice { at: Moment, listings: Listings }

pub type Damage = cut_short | run_into | bad_mime(reason: Text) | unclosed(tag: Text)

fn Damage.message(self) -> Text {
  match self {
    :cut_short => "the file ends in the middle of it"
    :run_into => "another message has run into it"
    :bad_mime(reason) => reason
    :unclosed(tag) => "a quoted, struck-out or hidden <{tag}> has no end tag"
  }
}

pub type Problem =
  | damaged(Damage)
  | no_date
  | several_dates
  | bad_date(Text)
  | doubtful_style
  | bad_text(notice_text.Problem)

pub fn Problem.message(self) -> Text {
  match self {
    :damaged(damage) => "the message is damaged: {damage.message()}"
    :no_date => "it has no Date header"
    :several_dates => "it has more than one Date header"
    :bad_date(date) => "\"{date}\" isn't a date with a known time zone"
    :doubtful_style => "its style sheet may strike out or hide some of what it lists"
    :bad_text(problem) => problem.message()
  }
}

pub type Reading = readable(Notice) | unreadable(Problem)
pub data Mail { subject: Text?, reading: Reading }

// Whether some other message may have been lost in it, or after it.
pub fn Mail.may_hide_another(self) -> Bool {
  @reading is :unreadable(:damaged(:cut_short | :run_into))
}

// `is_cut` says that the mailbox ends in the middle of this message.
pub fn read_mail(bytes: [u8], is_cut: Bool = false) -> Mail {
  (message, mime_faults) = mime.parse(bytes, mime.Limits {})
  subject = message.headers.get_text("subject")

  // A damaged message may have lost some of its records, so what's left isn't used.
  if find_damage(message, mime_faults.first().map(fault => "{fault}"), is_cut) is some(damage) {
    return Mail { subject, reading: :unreadable(:damaged(damage)) }
  }

  notice = read_notice(message) catch problem {
    return Mail { subject, reading: :unreadable(problem) }
  }

  Mail { subject, reading: :readable(notice) }
}

fn find_damage(message: mime.Part, mime_fault: Text?, is_cut: Bool) -> Damage? {
  if is_cut { return :cut_short }
  if run_in.has_run_into(message, is_mime_broken: mime_fault is not none) { return :run_into }
  :bad_mime(try mime_fault)
}

fn read_notice(message: mime.Part) -> Notice {
  at = read_date(message.headers)
  Notice { at, listings: read_listings(read_body(message)) }
}

// html_text.stet says why there are two readings.
fn read_listings(body: Readings) -> Listings {
  trusting = notice_text.parse(body.trusting) catch problem { fail Problem.bad_text(problem) }
  if body.doubting == body.trusting { return trusting }

  doubting = notice_text.parse(body.doubting) catch _ { fail Problem.doubtful_style }
  listing.merge(trusting, doubting) else fail Problem.doubtful_style
}

// A zone is never guessed, since a wrong one could pass a step that came hours too early.
fn read_date(headers: mime.Headers) -> Moment {
  dates = headers.get_all("date")
  if dates.size > 1 { fail Problem.several_dates }
  date = mime.decode_header_text(dates.first() else fail Problem.no_date)
  parsed = zone.parse_email_date(date) else fail Problem.bad_date(date)
  parsed.moment() else fail Problem.bad_date(date)
}

const no_break_space = "\u{A0}"

fn read_body(message: mime.Part) -> Readings {
  var body = Readings { trusting: Body {}, doubting: Body {} }
  var trusting_lines: Size = 0
  var doubting_lines: Size = 0
  for part in message.body_parts("text/plain") {
    text = part.text_strict() catch reason { fail Problem.damaged(:bad_mime("{reason}")) }
    is_html = part.headers.content_type() == "text/html"
    readings = if is_html {
      read_html(text)
    } else {
      Readings { trusting: Body { text }, doubting: Body { text } }
    }

    add_part(edit body.trusting, edit trusting_lines, readings.trusting)
    add_part(edit body.doubting, edit doubting_lines, readings.doubting)
  }

  body
}

fn add_part(edit body: Body, edit line_count: Size, part: Body) {
  for shown in part.headings {
    body.headings.push(LaidOut { ..shown, line: line_count + shown.line })
  }

  for line in part.hidden_for_ttl { body.hidden_for_ttl.add(line_count + line) }
  body.text.add(part.text.replace(no_break_space, " "))
  body.text.push('\n')
  line_count += part.text.count("\n") + 1
}

fn read_html(source: Str) -> Readings {
  html_text.read_page(source) catch unclosed { fail Problem.damaged(:unclosed(unclosed.tag)) }
}
