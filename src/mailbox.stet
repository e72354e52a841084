// Splits an mbox file into its mail, and tells whether the file ends in the middle of the last one.
import system
import extra/mbox
import extra/mime
import ./notice { Mail }

// `stored` is what has been read of the file, from the offset `stored_from` on. The reader's own
// messages can't be measured against a Content-Length, since they've lost their mbox quoting.
pub type Mailbox { reader: mbox.Reader, stored: List<u8> = [], stored_from: Int = 0 }

pub fn Mailbox.new() -> Mailbox {
  var reader = mbox.Reader.new()
  reader.max_message_bytes = system.no_limit
  Mailbox { reader }
}

// `source` gives the file's next chunk, or none at its end.
pub fn Mailbox.next<E>(
  edit self,
  source: fn() -> List<u8>? fails E | mbox.FormatError | mbox.TooLargeError,
) -> Mail? {
  loop {
    start = @reader.offset()
    @forget_before(start)
    message = try @reader.next(() => {
      chunk = try source()
      @stored.extend(chunk)
      chunk
    })

    // Any other message ends at a separator, which has been read too.
    is_last = @reader.offset() == @stored_from + @stored.size
    is_cut = is_last and is_cut_short(@stored[start - @stored_from..])
    mail = notice.read_mail(message.bytes, is_cut)
    is_skipped = start == 0 and message.is_folder_data() and not mail.may_hide_another()
    if not is_skipped { return mail }
  }
}

// Waiting until half can go keeps the copying in proportion to the file's size.
fn Mailbox.forget_before(edit self, offset: Int) {
  count = offset - @stored_from
  if count > @stored.size / 2 {
    @stored.remove_range(0, count)
    @stored_from = offset
  }
}

// `rest` is the file from its last message's separator on.
fn is_cut_short(rest: [u8]) -> Bool {
  if not rest.ends_with("\n") { return true }

  message = rest.trim_start().cut('\n').1 else panic("a separator is a line")
  headers = mime.Headers.parse(message)
  body_size = message.size - headers.raw.size
  headers.get_all("content-length").any(length => exceeds(length, body_size))
}

fn exceeds(length: [u8], size: Int) -> Bool {
  if length.is_empty() or not length.all(byte => byte.is_digit()) { return false }
  bytes = length.to_int() else return true  // It's too large for an Int.
  bytes > size
}
