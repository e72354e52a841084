// Prose is passed over, unless that could misstate what the parent holds. This finds the prose that
// could: a line that names another domain, or that has a record in a form that isn't read.
import unicode
import ./domain
import ./record_line { is_digest_like, is_number }

// The DS lines after "And for example.org:" may not be the current domain's. A link, an e-mail
// address, a name server or the registrar isn't what records are listed for.
pub fn names_another(line: Str, current: domain.Name) -> Bool {
  if not line.has('.') or names_provider(line) { return false }
  line.words().any(word => {
    not is_link(word) and domain.names_in(word).any(name => domain.parse(name) != current)
  })
}

fn names_provider(line: Str) -> Bool {
  label = line.cut(':').0.trim().lower_ascii()
  label is "name server" | "name servers" | "nameserver" | "nameservers" | "ns" | "registrar"
}

fn is_link(word: Str) -> Bool { word.contains("://") or word.has('@') }

// Looks for a stray record, whose digest may go on from one piece of prose to the next.
pub type Scanner { hex_run: HexRun = HexRun {} }

pub fn Scanner.new() -> Scanner { Scanner {} }

pub fn Scanner.finds_record(edit self, prose: Str) -> Bool {
  words = prose.words().list()
  if has_marked_ds_label(prose) or has_record_fields(words) { return true }
  for word in words {
    if is_link(word) { continue }
    for char in word.chars {
      @hex_run.add(char)
      if @hex_run.is_digest() { return true }
    }
  }

  false
}

const marks = ascii_set_where(byte => not byte.is_letter())

// As in "* DS: none" or "2. DS record: pending".
fn has_marked_ds_label(prose: Str) -> Bool {
  (label, value) = prose.cut(':')
  value is not none and label.trim_chars(marks).lower_ascii() is "ds" | "ds record"
}

fn has_record_fields(words: [Str]) -> Bool {
  for at in 0..words.size {
    is_found = match words[at..] {
      ["IN", "DS", ..] => true
      ["DS" | "DS:", tag, algorithm, ..] => is_number(tag) and is_number(algorithm)
      [tag, algorithm, digest_type, digest, ..] => is_number(tag)
        and is_number(algorithm)
        and is_number(digest_type)
        and is_digest_like(digest)
      else => false
    }

    if is_found { return true }
  }

  false
}

// The hex digits in the prose since the last record or other letter. Spaces, punctuation and line
// breaks don't end a run, since a digest may be set out with any of them.
type HexRun { digits: Int = 0, letters: Int = 0 }

fn HexRun.add(edit self, char: Char) {
  if char.to_digit(16) is not none {
    @digits += 1
    if not char.is_digit() { @letters += 1 }
  } else if unicode.is_letter(char) {
    self = HexRun {}
  }
}

const min_digest_digits = 40  // SHA-1
const min_digest_letters = 5  // A row of dates or numbers only has those that end the word before.

fn HexRun.is_digest(self) -> Bool {
  @digits >= min_digest_digits and @letters >= min_digest_letters
}
