// Finds the domains and DS records in the text of a notice:
//
//     Domain: example.com
//     DS: 11111 13 2 AAAA…
//     DS: 22222 13 2 BBBB…
//     TTL: 3600
//     example.org. 86400 IN DS 33333 13 2 CCCC…
//
// Other lines are prose, and are passed over unless they seem to hold a record, or are a heading
// that casts doubt on the DS lines below. Nothing is read from "Original Message" on.
import unicode
import ./domain
import ./ds
import ./heading { Headings, LaidOut }
import ./quotation
import ./timing { TtlSeconds }

// A notice's text, and what its HTML says beside that. Lines count from 0.
pub data Body {
  text: Text = "",
  // all that may show, in order, even if they aren't lines of the text
  headings: List<LaidOut> = [],
  hidden_lines: Set<Size> = Set(),  // where a style sheet surely strikes out or hides something
}

// All that a notice says the parent holds for one domain.
pub data Listing {
  records: Set<ds.Record> = Set(),
  says_none: Bool = false,
  is_partial: Bool = false,  // a record is below a heading that says "added", so there may be more
  longest_ttl: TtlSeconds? = none,  // of all that are given for it
  longest_record_ttl: TtlSeconds? = none,  // of those on its records' own lines
}

pub fn Listing.note_ttl(edit self, ttl: TtlSeconds?) { @longest_ttl = longer(@longest_ttl, ttl) }

fn longer(one: TtlSeconds?, other: TtlSeconds?) -> TtlSeconds? {
  seconds = one else return other
  max(seconds, other else seconds)
}

pub type Problem =
  | no_domain
  | bad_name(Text)
  | bad_record(line: Text, ds.Problem)
  | bad_ttl(line: Text)
  | stray_record(line: Text)
  | stray_domain(line: Text)
  | record_below_heading(Text)
  | none_below_heading(Text)
  | record_without_domain
  | named_twice(domain.Name)
  | no_records(domain.Name)
  | none_and_records(domain.Name)

pub fn Problem.message(self) -> Text {
  match self {
    :no_domain => "it lists no domain's DS records"
    :bad_name(name) => "unreadable domain name \"{name}\""
    :bad_record(line, problem) => "unreadable record \"{line}\": {problem.message}"
    :bad_ttl(line) => "unreadable record \"{line}\": the TTL is over {timing.max_ttl_seconds}"
    :stray_record(line) => "unreadable record \"{line}\": it isn't a DS line or a zone file's line"
    :stray_domain(line) => "a DS line follows \"{line}\", which seems to name another domain"
    :record_below_heading(line) => "a record follows \"{line}\", so the parent may not hold it"
    :none_below_heading(line) =>
      "\"DS: none\" follows \"{line}\", so the parent may still hold records"
    :record_without_domain => "a DS line comes before any Domain line"
    :named_twice(name) => "it has two listings for {name}"
    :no_records(name) => "it names {name}, but lists no DS record for it"
    :none_and_records(name) => "it says both that {name} has DS records and that it has none"
  }
}

type Parser {
  headings: Headings,
  line_index: Size = 0,
  listings: Map<domain.Name, Listing> = Map(),
  named: Set<domain.Name> = Set(),  // by any Domain line so far
  current: domain.Name? = none,     // from the latest one
  stray_domain: Text? = none,       // a line since then that seems to name another domain
  wrapped_lines: Int = 0,           // how many of the next lines were read with the latest record
  hex_run: HexRun = HexRun {},
  general_ttl: TtlSeconds? = none,  // the longest on a TTL line above every Domain line
  default_ttl: TtlSeconds? = none,  // from the latest $TTL line
}

// Fails if any part can't be read, since the rest would misstate what the parent holds.
pub fn parse(
  text: Str,
  headings: [LaidOut] = [],
  hidden_lines: Set<Size> = Set(),
) -> Map<domain.Name, Listing> {
  lines = quotation.own_lines(text)
  var parser = Parser { headings: Headings.of(lines, headings) }
  for index, line in lines {
    parser.line_index = index
    parser.read_line(line.trim(), lines[index + 1..])
    if not hidden_lines.has(index) { parser.read_ttl_line(line.trim()) }
  }

  if parser.listings.is_empty() { fail Problem.no_domain }
  for name, edit listing in parser.listings {
    listing.note_ttl(parser.general_ttl)
    if listing.records.is_empty() and not listing.says_none { fail Problem.no_records(name) }
    if listing.says_none and not listing.records.is_empty() { fail Problem.none_and_records(name) }
  }

  parser.listings
}

fn Parser.read_line(edit self, line: Str, following: [Str]) {
  if @current is some(name) and names_another(line, name) { @stray_domain = line }

  // A reply's quotation and a zone file's comment confirm nothing.
  if quotation.is_quoted(line) or line.starts_with(";") { return }

  if @wrapped_lines > 0 {
    @wrapped_lines -= 1
    @check_comment(line)
    return
  }

  (label, value) = line.cut(':')
  match (label.trim().lower_ascii(), value) {
    ("domain" | "domain name", some(name)) => @read_domain(name.trim())
    ("ds" | "ds record", some(fields)) => @read_ds_line(line, record_words(fields), following)
    else => @read_unlabeled(line, following)
  }
}

fn Parser.read_domain(edit self, value: Str) {
  name = domain.parse(value) else fail Problem.bad_name(value)
  if not @named.add(name) { fail Problem.named_twice(name) }
  if not @listings.has(name) { @listings[name] = Listing {} }
  @current = name
  @stray_domain = none
}

// The DS lines after "And for example.org:" may not be the current domain's. A link, an e-mail
// address, a name server or the registrar isn't what records are listed for.
fn names_another(line: Str, current: domain.Name) -> Bool {
  if not line.has('.') or names_provider(line) { return false }
  line.words().any(word => {
    not is_link(word) and domain.names_in(word).any(name => domain.parse(name) != current)
  })
}

fn names_provider(line: Str) -> Bool {
  label = line.cut(':').0.trim().lower_ascii()
  label is "name server" | "name servers" | "nameserver" | "nameservers" | "ns" | "registrar"
}

fn is_link(word: Str) -> Bool { word.contains("://") or word.has('@') }

fn Parser.read_ds_line(edit self, line: Str, fields: [Str], following: [Str]) {
  name = @current else fail Problem.record_without_domain
  if @stray_domain is some(stray) { fail Problem.stray_domain(stray) }
  if fields is [word] and word.equals_no_case_ascii("none") {
    if @headings.against_none_at(@line_index) is some(heading) {
      fail Problem.none_below_heading(heading)
    }

    @check_comment(line)
    @listings.get_or_insert(name, Listing {}).says_none = true
  } else {
    @read_record(name, line, fields, following)
  }
}

fn Parser.read_unlabeled(edit self, line: Str, following: [Str]) {
  words = record_words(line)
  if find_ds_type(words) is some(at) {
    name = domain.parse(words[0]) else fail Problem.bad_name(words[0])
    @read_record(name, line, words[at + 1..], following)
    @read_record_ttl(name, line, words[1..at].first_where(word => is_number(word)))
  } else {
    @check_prose(line, line)
  }
}

fn Parser.read_record(edit self, name: domain.Name, line: Str, fields: [Str], following: [Str]) {
  if @headings.against_record_at(@line_index) is some(heading) {
    fail Problem.record_below_heading(heading)
  }

  @hex_run = HexRun {}
  @check_comment(line)
  (words, wrapped_lines) = unwrap(fields, following)
  record = ds.parse(words) catch problem { fail Problem.bad_record(line, problem) }
  @wrapped_lines = wrapped_lines
  edit listing = @listings.get_or_insert(name, Listing {})
  listing.records.add(record)
  listing.is_partial = @headings.says_added_at(@line_index)
}

fn Parser.read_record_ttl(edit self, name: domain.Name, line: Str, word: Str?) {
  own = if word is some(digits) { parse_ttl(line, digits) } else { none }
  edit listing = @listings.get_or_insert(name, Listing {})
  listing.longest_record_ttl = longer(listing.longest_record_ttl, own)
  listing.note_ttl(own else @default_ttl)
}

// Reads `TTL: N` or `$TTL N`, if the line is one of those.
fn Parser.read_ttl_line(edit self, line: Str) {
  (label, rest) = split_ttl_label(line.cut(';').0) else return
  value = rest.trim().lower_ascii()
  digits = value.trim_suffix("seconds").trim_end()
  if not is_number(digits) { return }

  ttl = parse_ttl(line, digits)
  match (label, @current) {
    (:directive, _) => @default_ttl = ttl
    (:field, some(name)) => @listings.get_or_insert(name, Listing {}).note_ttl(ttl)
    (:field, none) => @general_ttl = longer(@general_ttl, ttl)
  }
}

type TtlLabel = field | directive

fn split_ttl_label(line: Str) -> (TtlLabel, Str)? {
  if line.cut(':') is (label, some(value)) and label.trim().equals_no_case_ascii("ttl") {
    return (:field, value)
  }

  (word, value) = unicode.split_prefix_where(line, char => not char.is_space())
  if word.equals_no_case_ascii("$ttl") { (:directive, value) } else { none }
}

fn parse_ttl(line: Str, digits: Str) -> TtlSeconds {
  timing.parse_ttl(digits) else fail Problem.bad_ttl(line)
}

fn Parser.check_comment(edit self, line: Str) {
  if line.cut(';').1 is some(comment) { @check_prose(line, comment) }
}

// Passing over a record in some other form would leave a wrong set in the history.
fn Parser.check_prose(edit self, line: Str, prose: Str) {
  words = prose.words().list()
  if has_marked_ds_label(prose) or has_record_fields(words) { fail Problem.stray_record(line) }
  for word in words {
    if is_link(word) { continue }
    for char in word.chars {
      @hex_run.add(char)
      if @hex_run.is_digest() { fail Problem.stray_record(line) }
    }
  }
}

// The hex digits in the prose since the last record or other letter. Spaces, punctuation and line
// breaks don't end a run, since a digest may be set out with any of them.
type HexRun { digits: Int = 0, letters: Int = 0 }

fn HexRun.add(edit self, char: Char) {
  if char.to_digit(16) is not none {
    @digits += 1
    if not char.is_digit() { @letters += 1 }
  } else if unicode.is_letter(char) {
    self = HexRun {}
  }
}

const min_digest_digits = 40  // SHA-1
const min_digest_letters = 5  // A row of dates or numbers only has those that end the word before.

fn HexRun.is_digest(self) -> Bool {
  @digits >= min_digest_digits and @letters >= min_digest_letters
}

// Mail programs wrap long lines. So a digest goes on in the next line, if that has only hex digits,
// and either more are needed or it has too many to be a word. Returns all of the record's words,
// and how many more lines they took.
fn unwrap(fields: [Str], following: [Str]) -> (List<Str>, Int) {
  var words = copy fields, wrapped_lines = 0
  for line in following {
    more = record_words(line)
    if more.is_empty() or not more.all(word => ds.is_hex(word)) { break }

    needs_more = has_short_digest(words)
    if needs_more or is_digest_like(more[0]) {
      words.extend(more)
      wrapped_lines += 1
    }

    if not needs_more { break }
  }

  (words, wrapped_lines)
}

fn has_short_digest(fields: [Str]) -> Bool {
  _ = ds.parse(fields) catch problem { return problem is :short_digest }
  false
}

const separators = ascii_set(" \t()")

// Splits a line as a zone file does, without its parentheses and its comment.
fn record_words(line: Str) -> List<Str> {
  line.cut(';').0.split_in(separators).filter(word => not word.is_empty())
}

// Returns where DS is, if the words begin as a zone file's DS record does: with an owner, and then
// a TTL, the class, both or neither.
fn find_ds_type(words: [Str]) -> Size? {
  at = try words.find_where(word => word.equals_no_case_ascii("ds"))
  if at == 0 or not words[0].has('.') { return none }

  has_number_next = words.get(at + 1) is some(word) and is_number(word)
  is_record = match words[1..at] {
    [] => has_number_next
    [only] => is_number(only) or only == "IN" or is_class(only) and has_number_next
    [first, second] =>
      is_number(first) and is_class(second) or is_class(first) and is_number(second)
    else => false
  }

  if is_record { at } else { none }
}

const marks = ascii_set_where(byte => not byte.is_letter())

// As in "* DS: none" or "2. DS record: pending".
fn has_marked_ds_label(prose: Str) -> Bool {
  (label, value) = prose.cut(':')
  value is not none and label.trim_chars(marks).lower_ascii() is "ds" | "ds record"
}

fn has_record_fields(words: [Str]) -> Bool {
  for at in 0..words.size {
    is_found = match words[at..] {
      ["IN", "DS", ..] => true
      ["DS" | "DS:", tag, algorithm, ..] => is_number(tag) and is_number(algorithm)
      [tag, algorithm, digest_type, digest, ..] => is_number(tag)
        and is_number(algorithm)
        and is_number(digest_type)
        and is_digest_like(digest)
      else => false
    }

    if is_found { return true }
  }

  false
}

// Dates and phone numbers don't have this many digits in a row.
const digest_like_size = 16

fn is_digest_like(word: Str) -> Bool {
  word.size >= digest_like_size and ds.is_hex(word.first_bytes(digest_like_size))
}

fn is_class(word: Str) -> Bool { word.equals_no_case_ascii("in") }

fn is_number(word: Str) -> Bool {
  not word.is_empty() and word.bytes.all(byte => byte.is_digit())
}
