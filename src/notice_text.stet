// Finds the domains and DS records in the text of a notice:
//
//     Domain: example.com
//     DS: 11111 13 2 AAAA…
//     DS: 22222 13 2 BBBB…
//
// Other lines are prose, and are passed over.
import ./domain
import ./ds

// All that a notice says the parent holds for one domain.
pub data Listing { records: Set<ds.Record> = Set(), says_none: Bool = false }

pub type Problem =
  | no_domain
  | bad_name(Text)
  | bad_record(line: Text, ds.Problem)
  | record_without_domain
  | named_twice(domain.Name)
  | no_records(domain.Name)
  | none_and_records(domain.Name)

pub fn Problem.message(self) -> Text {
  match self {
    :no_domain => "it lists no domain's DS records"
    :bad_name(name) => "unreadable domain name \"{name}\""
    :bad_record(line, problem) => "unreadable record \"{line}\": {problem.message}"
    :record_without_domain => "a DS line comes before any Domain line"
    :named_twice(name) => "it has two listings for {name}"
    :no_records(name) => "it names {name}, but lists no DS record for it"
    :none_and_records(name) => "it says both that {name} has DS records and that it has none"
  }
}

type Parser {
  listings: Map<domain.Name, Listing> = Map(),
  current: domain.Name? = none,  // from the latest Domain line
}

// Fails if any part can't be read, since the rest would misstate what the parent holds.
pub fn parse(text: Str) -> Map<domain.Name, Listing> {
  var parser = Parser {}
  for line in text.lines() { parser.read_line(line.trim()) }

  if parser.listings.is_empty() { fail Problem.no_domain }
  for name, listing in parser.listings {
    if listing.records.is_empty() and not listing.says_none { fail Problem.no_records(name) }
    if listing.says_none and not listing.records.is_empty() { fail Problem.none_and_records(name) }
  }

  parser.listings
}

fn Parser.read_line(edit self, line: Str) {
  (label, some(value)) = line.cut(':') else return
  match label.trim().lower_ascii() {
    "domain" | "domain name" => @read_domain(value.trim())
    "ds" | "ds record" => @read_record(line, value.trim())
    else => {}
  }
}

fn Parser.read_domain(edit self, value: Str) {
  name = domain.parse(value) else fail Problem.bad_name(value)
  if @listings.has(name) { fail Problem.named_twice(name) }
  @listings[name] = Listing {}
  @current = name
}

fn Parser.read_record(edit self, line: Str, value: Str) {
  name = @current else fail Problem.record_without_domain
  edit listing = @listings.get_or_insert(name, Listing {})
  if value.equals_no_case_ascii("none") {
    listing.says_none = true
    return
  }

  record = ds.parse(value.words().list()) catch problem { fail Problem.bad_record(line, problem) }
  listing.records.add(record)
}
