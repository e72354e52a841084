// Finds the domains and DS records in the text of a notice:
//
//     Domain: example.com
//     DS: 11111 13 2 AAAA…
//     DS: 22222 13 2 BBBB…
//     TTL: 3600
//     example.org. 86400 IN DS 33333 13 2 CCCC…
//
// This module knows which domain each line is for. What a line says is left to those that it
// imports: record_line, ttl_line, heading, quotation and, for all other lines, prose.
import ./body { Body }
import ./domain
import ./ds
import ./heading { Headings }
import ./listing { Listing, Listings, longer }
import ./prose { Scanner }
import ./quotation
import ./record_line { is_number, record_words }
import ./timing { TtlSeconds }
import ./ttl_line { TtlLine }

pub type Problem =
  | no_domain
  | bad_name(Text)
  | bad_record(line: Text, ds.Problem)
  | bad_ttl(line: Text)
  | stray_record(line: Text)
  | stray_domain(line: Text)
  | record_below_heading(Text)
  | none_below_heading(Text)
  | record_without_domain
  | named_twice(domain.Name)
  | no_records(domain.Name)
  | none_and_records(domain.Name)

pub fn Problem.message(self) -> Text {
  match self {
    :no_domain => "it lists no domain's DS records"
    :bad_name(name) => "unreadable domain name \"{name}\""
    :bad_record(line, problem) => "unreadable record \"{line}\": {problem.message}"
    :bad_ttl(line) => "unreadable record \"{line}\": the TTL is over {timing.max_ttl_seconds}"
    :stray_record(line) => "unreadable record \"{line}\": it isn't a DS line or a zone file's line"
    :stray_domain(line) => "a DS line follows \"{line}\", which seems to name another domain"
    :record_below_heading(line) => "a record follows \"{line}\", so the parent may not hold it"
    :none_below_heading(line) =>
      "\"DS: none\" follows \"{line}\", so the parent may still hold records"
    :record_without_domain => "a DS line comes before any Domain line"
    :named_twice(name) => "it has two listings for {name}"
    :no_records(name) => "it names {name}, but lists no DS record for it"
    :none_and_records(name) => "it says both that {name} has DS records and that it has none"
  }
}

type Parser {
  headings: Headings,
  listings: Listings = Map(),
  named: Set<domain.Name> = Set(),   // by any Domain line so far
  current: domain.Name? = none,      // from the latest one
  stray_domain: Text? = none,        // a line since then that seems to name another domain
  wrapped_lines: Int = 0,            // how many of the next lines were read with the latest record
  scanner: Scanner = Scanner.new(),  // of the prose since that record
  general_ttl: TtlSeconds? = none,   // the longest on a TTL line above every Domain line
  default_ttl: TtlSeconds? = none,   // from the latest $TTL line
}

// Fails if any part can't be read, since the rest would misstate what the parent holds.
pub fn parse(body: Body) -> Listings {
  lines = quotation.own_lines(body.text)
  var parser = Parser { headings: Headings.new(body.headings) }
  for index, line in lines {
    parser.headings.move_to(lines, index)
    parser.read_line(line.trim(), lines[index + 1..])
    if not body.hidden_for_ttl.has(index) { parser.read_ttl_line(line.trim()) }
  }

  if parser.listings.is_empty() { fail Problem.no_domain }
  for name, edit listing in parser.listings {
    listing.note_ttl(parser.general_ttl)
    if listing.records.is_empty() and not listing.says_none { fail Problem.no_records(name) }
    if listing.says_none and not listing.records.is_empty() { fail Problem.none_and_records(name) }
  }

  parser.listings
}

fn Parser.read_line(edit self, line: Str, following: [Str]) {
  if @current is some(name) and prose.names_another(line, name) { @stray_domain = line }

  // A reply's quotation and a zone file's comment confirm nothing.
  if quotation.is_quoted(line) or line.starts_with(";") { return }

  if @wrapped_lines > 0 {
    @wrapped_lines -= 1
    @check_comment(line)
    return
  }

  (label, value) = line.cut(':')
  match (label.trim().lower_ascii(), value) {
    ("domain" | "domain name", some(name)) => @read_domain(name.trim())
    ("ds" | "ds record", some(fields)) => @read_ds_line(line, record_words(fields), following)
    else => @read_unlabeled(line, following)
  }
}

fn Parser.read_domain(edit self, value: Str) {
  name = domain.parse(value) else fail Problem.bad_name(value)
  if not @named.add(name) { fail Problem.named_twice(name) }
  if not @listings.has(name) { @listings[name] = Listing {} }
  @current = name
  @stray_domain = none
}

fn Parser.read_ds_line(edit self, line: Str, fields: [Str], following: [Str]) {
  name = @current else fail Problem.record_without_domain
  if @stray_domain is some(stray) { fail Problem.stray_domain(stray) }
  if fields is [word] and word.equals_no_case_ascii("none") {
    if @headings.against_none is some(heading) { fail Problem.none_below_heading(heading) }
    @check_comment(line)
    @listings.get_or_insert(name, Listing {}).says_none = true
  } else {
    @read_record(name, line, fields, following)
  }
}

fn Parser.read_unlabeled(edit self, line: Str, following: [Str]) {
  words = record_words(line)
  if record_line.find_ds_type(words) is some(at) {
    name = domain.parse(words[0]) else fail Problem.bad_name(words[0])
    @read_record(name, line, words[at + 1..], following)
    @read_record_ttl(name, line, words[1..at].first_where(word => is_number(word)))
  } else {
    @check_prose(line, line)
  }
}

fn Parser.read_record(edit self, name: domain.Name, line: Str, fields: [Str], following: [Str]) {
  if @headings.against_record is some(heading) { fail Problem.record_below_heading(heading) }
  @scanner = Scanner.new()
  @check_comment(line)
  (words, wrapped_lines) = record_line.unwrap(fields, following)
  record = ds.parse(words) catch problem { fail Problem.bad_record(line, problem) }
  @wrapped_lines = wrapped_lines
  edit listing = @listings.get_or_insert(name, Listing {})
  listing.records.add(record)
  listing.is_partial = @headings.says_added
}

fn Parser.read_record_ttl(edit self, name: domain.Name, line: Str, word: Str?) {
  var own: TtlSeconds? = none
  if word is some(digits) {
    own = timing.parse_ttl(digits) else fail Problem.bad_ttl(line)
  }

  edit listing = @listings.get_or_insert(name, Listing {})
  listing.longest_record_ttl = longer(listing.longest_record_ttl, own)
  listing.note_ttl(own else @default_ttl)
}

fn Parser.read_ttl_line(edit self, line: Str) {
  found = ttl_line.parse(line) catch _ { fail Problem.bad_ttl(line) }
  TtlLine { kind, seconds } = found else return
  match (kind, @current) {
    (:directive, _) => @default_ttl = seconds
    (:field, some(name)) => @listings.get_or_insert(name, Listing {}).note_ttl(seconds)
    (:field, none) => @general_ttl = longer(@general_ttl, seconds)
  }
}

fn Parser.check_comment(edit self, line: Str) {
  if line.cut(';').1 is some(comment) { @check_prose(line, comment) }
}

// Passing over a record in some other form would leave a wrong set in the history.
fn Parser.check_prose(edit self, line: Str, text: Str) {
  if @scanner.finds_record(text) { fail Problem.stray_record(line) }
}
