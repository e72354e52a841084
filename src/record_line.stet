// Finds the words of a DS record in a notice's lines.
import ./ds

const separators = ascii_set(" \t()")

// Splits a line as a zone file does, without its parentheses and its comment.
pub fn record_words(line: Str) -> List<Str> {
  line.cut(';').0.split_in(separators).filter(word => not word.is_empty())
}

// Returns where DS is, if the words begin as a zone file's DS record does: with an owner, and then
// a TTL, the class, both or neither.
pub fn find_ds_type(words: [Str]) -> Size? {
  at = try words.find_where(word => word.equals_no_case_ascii("ds"))
  if at == 0 or not words[0].has('.') { return none }

  has_number_next = words.get(at + 1) is some(word) and is_number(word)
  is_record = match words[1..at] {
    [] => has_number_next
    [only] => is_number(only) or only == "IN" or is_class(only) and has_number_next
    [first, second] =>
      is_number(first) and is_class(second) or is_class(first) and is_number(second)
    else => false
  }

  if is_record { at } else { none }
}

fn is_class(word: Str) -> Bool { word.equals_no_case_ascii("in") }

// Mail programs wrap long lines. So a digest goes on in the next line, if that has only hex digits,
// and either more are needed or it has too many to be a word. Returns all of the record's words,
// and how many more lines they took.
pub fn unwrap(fields: [Str], following: [Str]) -> (List<Str>, Int) {
  var words = copy fields, wrapped_lines = 0
  for line in following {
    more = record_words(line)
    if more.is_empty() or not more.all(word => ds.is_hex(word)) { break }

    needs_more = has_short_digest(words)
    if needs_more or is_digest_like(more[0]) {
      words.extend(more)
      wrapped_lines += 1
    }

    if not needs_more { break }
  }

  (words, wrapped_lines)
}

fn has_short_digest(fields: [Str]) -> Bool {
  _ = ds.parse(fields) catch problem { return problem is :short_digest }
  false
}

// Dates and phone numbers don't have this many digits in a row.
const digest_like_size = 16

pub fn is_digest_like(word: Str) -> Bool {
  word.size >= digest_like_size and ds.is_hex(word.first_bytes(digest_like_size))
}

pub fn is_number(word: Str) -> Bool {
  not word.is_empty() and word.bytes.all(byte => byte.is_digit())
}
