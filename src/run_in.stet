// Finds a message that has run into the one before it, as after `cat new.eml >> notices.mbox`. Its
// records would otherwise take that one's date, or be lost after its last part.
//
// There are two signs of one, and each catches what the other misses.
// - A second header, with Date and Subject lines, needs no separator. A reply may quote those
//   lines, so they only count outside quotations and attachments.
// - An mbox separator that the mailbox wasn't split at, with a Date line below it, needs no
//   Subject. It counts anywhere in the body's bytes, even in a quotation or an attachment.
import extra/mbox
import extra/mime
import ./html_text
import ./quotation

// If the message's MIME is broken, that's reported ahead of a mere separator, but not of a header.
pub fn has_run_into(message: mime.Part, is_mime_broken: Bool) -> Bool {
  has_second_header(message) or not is_mime_broken and has_separator_and_date(message.body)
}

fn has_separator_and_date(body: [u8]) -> Bool {
  var is_in_header = false
  for line in body.split('\n') {
    if line.trim().is_empty() {
      is_in_header = false
    } else if is_in_header {
      if line.cut(':') is (name, some(_)) and name.equals_no_case_ascii("date") { return true }
    } else if line.find_bytes("From ") is some(at) {
      is_in_header = is_separator(line[at..])
    }
  }

  false
}

// The mailbox's reader doesn't split at "From root", though some programs write that.
fn is_separator(line: [u8]) -> Bool {
  if line.words().count() == 2 { return true }
  _ = mbox.parse(concat([line, "\n"])) catch _ { return false }
  true
}

// Whether the body has a header's Date and Subject lines, outside its quotations and attachments.
fn has_second_header(message: mime.Part) -> Bool {
  if message.headers.content_type().starts_with("message/") { return false }

  var texts = List<PartText>()
  search_undecoded(message, edit texts) or search_decoded(texts)
}

data PartText { text: Text, is_html: Bool }

// Searches what's around the parts, and what decoding would garble. The rest goes into `texts`.
fn search_undecoded(part: mime.Part, edit texts: List<PartText>) -> Bool {
  if not part.is_multipart {
    text = part.text_lossy()
    is_garbled = has_header(part.body)
      and (part.headers.transfer_encoding() is :base64 or not has_header(text))
    texts.push(PartText { text, is_html: part.headers.content_type() == "text/html" })
    return is_garbled
  }

  var rest_start = 0
  for inner in part.parts {
    if has_own_header(part.body[rest_start..inner.start - part.body_start].utf8_lossy()) {
      return true
    }

    if not is_attachment(inner) and search_undecoded(inner, edit texts) { return true }
    rest_start = inner.end - part.body_start
  }

  has_own_header(part.body[rest_start..].utf8_lossy())
}

fn is_attachment(part: mime.Part) -> Bool {
  disposition = part.headers.get("content-disposition") else []
  disposition.cut(';').0.trim().equals_no_case_ascii("attachment")
    or part.headers.file_name() is not none
    or not part.is_multipart and part.headers.content_type() is not "text/plain" | "text/html"
}

fn search_decoded(texts: [PartText]) -> Bool {
  // This saves converting most HTML twice.
  if not texts.any(part => part.text.lower_ascii().contains("subject")) { return false }

  for part in texts {
    shown = if part.is_html {
      page = html_text.read_for_run_in(part.text)
      if has_header(page.source) { return true }
      page.shown.lines().map(line => line.trim()).join("\n")
    } else {
      part.text
    }

    if has_own_header(shown) { return true }
    if shown.lines().any(line => quotation.begins_earlier_message(line)) { break }
  }

  false
}

fn has_own_header(text: Str) -> Bool { has_header(quotation.own_lines(text).join("\n")) }

fn has_header(text: [u8]) -> Bool {
  var has_date = false, has_subject = false
  for line in text.split('\n') {
    is_blank = line.trim().is_empty()
    has_date = has_date and not is_blank or begins_with(line, "date:")
    has_subject = has_subject and not is_blank or begins_with(line, "subject:")
    if has_date and has_subject { return true }
  }

  false
}

fn begins_with(line: [u8], label: Str) -> Bool {
  line.first_items(label.size).equals_no_case_ascii(label)
}
