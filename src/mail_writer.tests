// Writes the model's mailbox, with its notices in the many ways that mean the same.
import codec
import extra/mime
import ./model { Cut, Domain, Flaw, Listing, Mail, World }
import ./samples { Key, record_of }

pub type Layout =
  | plain
  | html
  | plain_and_html  // alternatives, of which the HTML says something else
  | html_in_parts   // the only alternative, beside a picture
  | split           // plain text, an attachment that says something else, and then HTML

pub type Encoding = identity | base64 | quoted_printable
pub type WrapWidth = Int where 1 <= it <= 63

// What stands around each line of the notice in HTML, and where its digest is wrapped.
pub table Markup | start: Str                                | end: Str         | wrap: Str {
  paragraph      | "<p>"                                     | "</p>"           | "<br>"
  line_break     | "<b>"                                     | "</b><br>\n"     | "<br>"
  table_row      | "<table><tr><td>&nbsp;<td>"               | "</table>"       | "<br>"
  list_item      | "<li style='color: red'>"                 | ""               | "<br>"
  preformatted   | "<pre>"                                   | "</pre>"         | "\n"
  section        | "Note<section>"                           | "</section>Note" | "<br>"
  centered       | "Note<center>"                            | "</center>Note"  | "<br>"
  styled_block   | "Note<b style='display: block'>"          | "</b>Note"       | "<br>"
  styled_breaks  | "<b style='white-space: pre-line'>Note\n" | "\nNote</b>"     | "\n"
  class_breaks   | "<p class=lines><b>Note</b>\n"            | "</p>"           | "\n"
}

// What stands around a record in HTML to show that it doesn't count.
pub table Retraction | start: Str         | end: Str {
  s                  | "<s>"              | "</s>"
  strike             | "<strike>"         | "</strike>"
  del                | "<del>"            | "</del>"
  quotation          | "<blockquote><p>"  | "</blockquote>"
  own_style          | "<span style='text-decoration: line-through'><span></span>" | "</span>"
  class              | "<span class=old>" | "</span>"
  hidden             | "<div hidden>"     | "</div>"
  comment            | "<!--"             | "-->"
}

// The line that begins a quotation.
pub table Marker | text: Str {
  reply          | "-----Original Message-----"
  forward        | "---------- Forwarded message ---------"
}

pub data Style {
  layout: Layout,
  encoding: Encoding,
  markup: Markup,
  retraction: Retraction,
  digest_width: WrapWidth?,
  has_crlf: Bool,
}

// This goes wherever it mustn't be read. No notice in the model lists it.
const decoy = "DS: 44444 13 1 2BB183AF5F22588179A53B0A98631FAD1A292118"

// A statement is one line of the notice, or several if its digest is wrapped.
type Statement = List<Text>

fn record_statement(start: Str, key: Key, style: Style) -> Statement {
  line = "{start} {record_of(key)}"
  width = style.digest_width else return [line]
  (fields, some(digest)) = line.cut_last(' ') else panic("a record has several fields")
  var pieces = digest.bytes.chunks(width).map(piece => "  {piece.utf8_lossy()}")
  pieces[0] = fields + pieces[0]
  pieces
}

fn listing_statements(domain: Domain, listing: Listing, style: Style) -> List<Statement> {
  heading: List<Statement> = [["Domain: {domain.text}"]]
  if listing.keys.is_empty() { return heading + [["DS: none"]] }

  start = match listing.form {
    :labeled => "DS:"
    :zone_file(none) => "{domain.text}. IN DS"
    :zone_file(some(hours)) => "{domain.text}. {hours * 3600} IN DS"
  }

  records = listing.keys.map(key => record_statement(start, key, style))
  if listing.has_domain_line() { heading + records } else { records }
}

fn notice_statements(
  listings: [Listing?; 2],
  flaw: Flaw?,
  is_flaw_first: Bool,
  style: Style,
) -> List<Statement> {
  var statements = List<Statement>()
  for domain in Domain.all {
    listing = listings[Int(domain)] else continue
    if listing.has_added_heading { statements.push(["These were added:"]) }
    if listing.directive is some(hours) { statements.push(["$TTL {hours * 3600}"]) }
    statements += listing_statements(domain, listing, style)
    if listing.ttl_line is some(hours) { statements.push(["TTL: {hours * 3600}"]) }
  }

  fault = flaw else return statements
  spoiler: List<Statement> = [["Domain: {fault.domain}"], [fault.heading], [fault.line]]
  if is_flaw_first { spoiler + statements } else { statements + spoiler }
}

fn statements_of(mail: Mail) -> List<Statement> {
  var statements = notice_statements(mail.listings, mail.flaw, mail.is_flaw_first, mail.style)
  if mail.quotation is some(quoted) {
    statements.push([quoted.marker.text])
    statements += notice_statements(quoted.listings, quoted.flaw, mail.is_flaw_first, mail.style)
  }

  statements
}

fn plain_part(statements: [Statement], style: Style) -> Text {
  body = statements.map(lines => "{lines.join("\n")}\n> {decoy}").join("\n")
  part("text/plain", "Grüße from your registrar\n\n{body}", style)
}

fn html_part(statements: [Statement], style: Style) -> Text {
  (markup, retraction) = (style.markup, style.retraction)
  var page = "<title>{decoy}</title><style>.old \{ text-decoration: line-through }</style>"
  page.add("<style>.lines \{ white-space: pre-wrap }</style>")
  page.add("<p>Grüße from your registrar</p>")
  for lines in statements {
    joined = lines.join(markup.wrap)
    page.add(
      "{markup.start}{joined}{markup.end}<div>{retraction.start}{decoy}{retraction.end}</div>"
    )
  }

  part("text/html", page, style)
}

fn part(content_type: Str, body: Str, style: Style) -> Text {
  header = "Content-Type: {content_type}; charset=utf-8\nContent-Transfer-Encoding:"
  match style.encoding {
    :identity => "{header} 8bit\n\n{body}"
    :base64 =>
      "{header} base64\n\n{body.bytes.chunks(57).map(line => codec.base64(line)).join("\n")}"
    :quoted_printable => {
      lines = body.bytes.chunks(25).map(line => line.map(byte => quoted(byte)).join(""))
      "{header} quoted-printable\n\n{lines.join("=\n")}"
    }
  }
}

fn quoted(byte: u8) -> Text {
  if byte.is_letter() or byte.is_digit() {
    "{Char(byte)}"
  } else {
    "={codec.hex([byte]).upper_ascii()}"
  }
}

fn multipart(kind: Str, parts: [Text]) -> Text {
  var text = "Content-Type: multipart/{kind}; boundary={kind}\n\n"
  for each_part in parts { text.add("--{kind}\n{each_part}\n") }
  text + "--{kind}--"
}

fn content_of(statements: [Statement], style: Style) -> Text {
  other: List<Statement> = [["Domain: a.test"], [decoy]]
  match style.layout {
    :plain => plain_part(statements, style)
    :html => html_part(statements, style)
    :plain_and_html =>
      multipart("alternative", [plain_part(statements, style), html_part(other, style)])
    :html_in_parts => {
      related =
        multipart("related", [html_part(statements, style), part("image/png", decoy, style)])
      multipart("alternative", [related])
    }
    :split => {
      half = statements.size / 2
      multipart("mixed", [
        plain_part(statements[..half], style),
        "Content-Disposition: attachment; filename=old.txt\n{plain_part(other, style)}",
        html_part(statements[half..], style),
      ])
    }
  }
}

pub fn message_text(mail: Mail) -> Text {
  text =
    "Date: 1 Jan 2027 {mail.hour + 10}:00 +1000\n{content_of(statements_of(mail), mail.style)}\n"
  if mail.style.has_crlf { text.replace("\n", "\r\n") } else { text }
}

pub const separator = "From registrar@example.net Fri Jan  1 00:00:00 2027\n"

pub fn mailbox_of(world: World) -> Text {
  var mailbox = world.mails.map(mail => "{separator}{message_text(mail)}\n").join("")
  if world.run_into is some(mail) {
    mailbox.add("{separator}{message_text(mail)}\n")
    mailbox.add("Subject: DS\nDate: 1 Jan 2027 09:00 +0000\n\nDomain: a.test\nDS: none\n\n")
  }

  if world.cut is some(cut) { mailbox.add(separator + cut_short(cut)) }
  mailbox
}

fn cut_short(cut: Cut) -> Text {
  message = message_text(cut.mail)
  kept = message.first_bytes(1 + Int(cut.at) % (message.size - 1))
  if not cut.has_length { return kept.trim_end() }
  body_size = message.size - mime.Headers.parse(message).raw.size
  "Content-Length: {body_size}\n{kept}"
}
