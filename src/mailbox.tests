import ./mail_writer { separator }

// Returns whether each of the file's messages is cut short.
fn cuts_in(file: [u8], chunk_size: Size = 4096) -> List<Bool> {
  var mailbox = Mailbox.new(), rest = file, cuts = List<Bool>()
  while mailbox.next(() => {
    chunk = rest.first_items(chunk_size)
    rest = rest[chunk.size..]
    if chunk.is_empty() { none } else { copy chunk }
  }) is some(mail) {
    cuts.push(mail.reading == :unreadable(:damaged(:cut_short)))
  }

  cuts
}

test "the last message is cut short just if its line or its stated length is unfinished" {
  ending = each("\n", "\r\n")
  body = "Domain: a.test\n\n>From here on\nDS: none\n".replace("\n", ending)
  has_length = each(false, true)
  field = if has_length { "content-length: {body.size}\n" } else { "" }
  header = "{separator}{field}Subject: DS\n\n".replace("\n", ending)

  // The length in an earlier message's header doesn't matter.
  is_only = each(false, true)
  before = if is_only { "\n" } else { "{separator}Content-Length: 9999\n\nHello\n\n".repeat(3) }
  earlier: List<Bool> = if is_only { [] } else { [false, false, false] }

  chunk_size = each(1, 7, 4096)
  whole = body + ending
  for size in 0..=whole.size {
    file = before + header + whole[..size]
    is_cut = not file.ends_with("\n") or has_length and size < body.size
    expect cuts_in(file.bytes, chunk_size) == earlier + [is_cut]
  }
}

test "a length is measured against the file, with its quoting and its last blank line" {
  (length, is_cut) = each(("9", false), ("10", true), ("9".repeat(30), true), ("many", false))
  expect cuts_in("{separator}Content-Length: {length}\n\n>From a\n\n") == [is_cut]
}

test "a file may end in a separator" {
  expect cuts_in("{separator}\nHello\n\n{separator.trim()}") == [false, true]
  expect cuts_in("{separator}\nHello\n\nFrom regis") == [true]
}

expect cuts_in("").is_empty()
