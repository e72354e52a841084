// The operator's log, which names their domains and lists their rollover steps:
//
//     domain example.com ttl 86400
//     2027-01-03T09:00:00Z example.com publish the new key needs nothing
//     2027-01-06T09:00:00Z example.com retire the old key needs 22222 13 2 BBBB…
//     2027-02-01T09:00:00Z example.com unsign the zone needs removal of all
import time
import unicode
import ./domain
import ./ds
import ./removal { Target }
import ./timing { TtlSeconds }

pub type Need = record(ds.Record) | removal(Target)

// `needs` is in the order written, and is empty for a step that needs nothing.
pub data Step { line_number: Int, at: Moment, action: Text, needs: List<Need> }

// A domain that the operator runs.
pub data Zone { parent_ttl: TtlSeconds, steps: List<Step> = [] }

// The zones, and each one's steps, are in the order of the log.
pub data StepLog { zones: Map<domain.Name, Zone> = Map() }

pub type Problem =
  | bad_declaration
  | bad_step
  | need_in_action
  | record_after_removal
  | stray_cr
  | bad_name
  | bad_ttl
  | bad_time
  | bad_record(ds.Problem)
  | declared_twice(domain.Name)
  | undeclared(domain.Name)

pub fn Problem.message(self) -> Text {
  match self {
    :bad_declaration => "expected `domain NAME ttl SECONDS`"
    :bad_step => "expected `TIME DOMAIN ACTION needs RECORD`, or `needs nothing`"
    :need_in_action => "a step has one `needs`, so join its needs with `and`"
    :record_after_removal => "plain records come first, and each removal has its own `removal of`"
    :stray_cr => "a line has to end in LF or CR LF, and not in CR alone"
    :bad_name => "the domain's name isn't valid"
    :bad_ttl => "the TTL isn't a number of seconds from 0 to {timing.max_ttl_seconds}"
    :bad_time => "expected `domain`, or a time with its zone, such as 2027-01-06T09:00:00Z"
    :bad_record(problem) => problem.message
    :declared_twice(name) => "{name} already has a `domain` line"
    :undeclared(name) => "{name} has no `domain` line above this step"
  }
}

pub data BadLine { line_number: Int, problem: Problem }

// One bad line fails the whole log, since a step that was skipped could never be flagged.
pub fn parse(text: Str) -> StepLog {
  var log = StepLog {}
  for index, line in text.trim_prefix("\u{FEFF}").lines() {
    line_number = index + 1
    log.add_line(line_number, line) catch problem { fail BadLine { line_number, problem } }
  }

  log
}

fn StepLog.add_line(edit self, line_number: Int, line: Str) {
  if line.trim().has('\r') { fail Problem.stray_cr }
  words = line.words().list()
  first = words.first() else return
  if first.starts_with("#") { return }
  if first == "domain" { @declare(words) } else { @add_step(line_number, words) }
}

fn StepLog.declare(edit self, words: [Str]) {
  [_, name_word, "ttl", ttl_word] = words else fail Problem.bad_declaration
  name = domain.parse(name_word) else fail Problem.bad_name
  parent_ttl = timing.parse_ttl(ttl_word) else fail Problem.bad_ttl
  if @zones.has(name) { fail Problem.declared_twice(name) }
  @zones[name] = Zone { parent_ttl }
}

fn StepLog.add_step(edit self, line_number: Int, words: [Str]) {
  [time_word, name_word, ..] = words else fail Problem.bad_step
  at = time.parse(time_word) else fail Problem.bad_time
  name = domain.parse(name_word) else fail Problem.bad_name
  edit zone = @zones.get(name) else fail Problem.undeclared(name)

  rest = words[2..]
  action_size = rest.find_last_where(word => word == "needs") else fail Problem.bad_step
  if action_size == 0 { fail Problem.bad_step }
  action = rest[..action_size].join(" ")
  if states_need(action) { fail Problem.need_in_action }
  zone.steps.push(Step { line_number, at, action, needs: parse_needs(rest[action_size + 1..]) })
}

// A need that was taken for part of the action would never be checked.
fn states_need(action: Str) -> Bool {
  lowered = action.lower_ascii()
  words = unicode.words(lowered)
  for at, word in words {
    if is_needs(word) and begins_need(words[at + 1..]) { return true }
  }

  false
}

// Punctuation may have run into the word, as in "retire,needs".
fn is_needs(word: Str) -> Bool {
  unicode.split_suffix_where(word, char => unicode.is_letter(char)).1 == "needs"
}

fn begins_need(words: [Str]) -> Bool {
  match words {
    [word, ..] if word.starts_with("nothing") => true
    ["removal", "of", word, ..] => is_all(word) or begins_record(words[2..])
    else => begins_record(words)
  }
}

// The report puts "DS" before a record.
fn begins_record(words: [Str]) -> Bool {
  fields = if words is ["ds", ..] { words[1..] } else { words }
  fields is [tag, algorithm, ..] and tag.to_u64() is not none and algorithm.to_u64() is not none
}

const joiners = ascii_set("-_.")

// Punctuation or the next line may have run into the word, but "allowed" and "all-day" are others.
fn is_all(word: Str) -> Bool {
  rest = word.strip_prefix("all") else return false
  not (rest.trim_chars(joiners).char_list().first() is some(next) and unicode.is_letter(next))
}

fn parse_needs(words: [Str]) -> List<Need> {
  if words is ["nothing"] { return [] }

  var needs = List<Need>()
  for need in words.split_where(word => word == "and") {
    match need {
      ["removal", "of", "all"] => needs.push(:removal(:all))
      ["removal", "of", ..] => needs.push(:removal(:record(parse_record(need[2..]))))
      else => {
        record = parse_record(need)
        if needs.last() is some(:removal(_)) { fail Problem.record_after_removal }
        needs.push(:record(record))
      }
    }
  }

  needs
}

fn parse_record(words: [Str]) -> ds.Record {
  ds.parse(words) catch problem { fail Problem.bad_record(problem) }
}
