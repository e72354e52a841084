// A slow model of the whole program, which looks at what the parent served in each hour.
import ./mail_writer { Marker, Style }
import ./samples { Key, record_of }

pub type Hour = Int where 0 <= it <= 9
pub type TtlHours = Int where 0 <= it <= 3

pub table Domain | text: Str {
  first          | "a.test"
  second         | "b.test"
}

// A flaw is one more listing, which spoils its notice. The log knows idle.test, but not c.test.
pub table Flaw      | domain: Str | heading: Str  | line: Str {
  unknown_domain    | "c.test"    | "Held:"       | "DS: none"
  unreadable_record | "idle.test" | "Held:"       | "DS: 1 13 2 XYZ"
  removed_record    | "idle.test" | "We removed:" | "DS: {record_of(:first)}"
  requested_none    | "idle.test" | "Requested:"  | "DS: none"
}

pub type Form = labeled | zone_file(stated_ttl: TtlHours?)

// A `$TTL` line may come before the listing, and a `TTL:` line after it.
pub data Listing {
  keys: List<Key>,
  form: Form,
  has_added_heading: Bool,
  directive: TtlHours?,
  ttl_line: TtlHours?,
}

pub fn Listing.has_domain_line(self) -> Bool {
  @keys.is_empty() or @form is not :zone_file(some(_))
}

// An earlier notice, at the end of a mail. It never changes the outcome.
pub data Quotation { marker: Marker, listings: [Listing?; 2], flaw: Flaw? }

// `listings` has a place for each Domain.
pub data Mail {
  hour: Hour,
  listings: [Listing?; 2],
  flaw: Flaw?,
  is_flaw_first: Bool,
  quotation: Quotation?,
  style: Style,
}

pub type Removal = of(Key) | all
pub data Step { domain: Domain, hour: Hour, keys: List<Key>, removals: List<Removal> }

// The file ends in this mail. If it has no Content-Length, that's in the middle of a line.
pub data Cut { mail: Mail, has_length: Bool, at: u16 }

// After `mails` comes `run_into`, which has another message appended to it, and then `cut`.
pub data World {
  mails: List<Mail>,
  steps: List<Step>,
  ttls: [TtlHours; 2],
  run_into: Mail?,
  cut: Cut?,
}

fn World.messages(self) -> List<Mail> {
  var messages = copy @mails
  if @run_into is some(mail) { messages.push(mail) }
  if @cut is some(cut) { messages.push(cut.mail) }
  messages
}

// The log's order of domains isn't that of their names.
const declared = [Domain.second, :first]
const first_step_line = 4

pub fn World.log_text(self) -> Text {
  var text = ""
  for domain in declared {
    text.add("domain {domain.text} ttl {@ttls[Int(domain)] * 3600}\n")
  }

  text.add("domain idle.test ttl 0\n")
  for step in @steps {
    needs = step.keys.map(key => "{record_of(key)}") + step.removals.map(removal => {
      if removal is :of(key) { "removal of {record_of(key)}" } else { "removal of all" }
    })

    need = if needs.is_empty() { "nothing" } else { needs.join(" and ") }
    text.add("{clock(step.hour)} {step.domain.text} retire needs {need}\n")
  }

  text
}

fn clock(hour: Int) -> Text { "2027-01-01T{hour.zero_pad(2)}:00:00Z" }

fn Mail.rejection(self) -> Str? {
  match @flaw {
    some(:unknown_domain) => "unknown domain c.test"
    some(:unreadable_record) => `unreadable record "DS: 1 13 2 XYZ": the digest isn't hexadecimal`
    some(:removed_record) => `a record follows "We removed:", so the parent may not hold it`
    some(:requested_none) => `"DS: none" follows "Requested:", so the parent may still hold records`
    none if @listings.all(listing => listing is none) => "it lists no domain's DS records"
    none => none
  }
}

// What's appended to such a mail reads as more of its quotation.
pub fn Mail.ends_in_quotation(self) -> Bool {
  @quotation is not none and @style.layout is :plain | :html and @style.encoding is not :base64
}

fn World.rejection(self, index: Size) -> Str? {
  messages = @messages()
  mail = messages[index]
  if @cut is not none and index == messages.size - 1 {
    return "the message is damaged: the file ends in the middle of it"
  }

  if index == @mails.size and not mail.ends_in_quotation() {
    return "the message is damaged: another message has run into it"
  }

  mail.rejection()
}

// What one accepted notice says of one domain.
data Notice { message: Int, hour: Hour, listing: Listing, is_partial: Bool, stated_ttl: Int }

fn World.notices_about(self, domain: Domain) -> List<Notice> {
  var notices = List<Notice>()
  for index, mail in @messages() {
    if @rejection(index) is none and mail.listings[Int(domain)] is some(listing) {
      is_partial = not listing.keys.is_empty()
        and mail.listings[..Int(domain) + 1].any(above => above?.has_added_heading == true)
      stated_ttl = mail.stated_ttl(Int(domain), listing)
      notices.push(Notice { message: index + 1, hour: mail.hour, listing, is_partial, stated_ttl })
    }
  }

  notices
}

fn is_served(notices: [Notice], key: Key, hour: Int) -> Bool {
  so_far = notices.filter(notice => notice.hour <= hour)
  latest = so_far.map(notice => notice.hour).max() else return false
  so_far.all(notice => notice.hour != latest or notice.listing.keys.has(key))
}

fn is_safe(notices: [Notice], key: Key, step_hour: Int, ttl: Int) -> Bool {
  for hour in step_hour - ttl..=step_hour {
    if not is_served(notices, key, hour) { return false }
  }

  true
}

fn confirmation_hour(notices: [Notice], key: Key, step_hour: Int) -> Int? {
  var hour = step_hour
  while hour <= 9 and not is_served(notices, key, hour) { hour += 1 }
  if hour > 9 { return none }
  while is_served(notices, key, hour - 1) { hour -= 1 }
  hour
}

fn withdrawal_hour(notices: [Notice], key: Key) -> Int? {
  for hour in reverse 0..10 {
    if is_served(notices, key, hour) { return hour + 1 }
  }

  none
}

// All that the parent may hold in an hour.
fn possible_keys(notices: [Notice], hour: Int) -> List<Key> {
  if hour < 0 { return [] }
  current = notices.filter(notice => notice.hour == hour)
  listed = current.flat_map(notice => notice.listing.keys)
  keeps_earlier = current.is_empty() or current.any(notice => notice.is_partial)
  if keeps_earlier { listed + possible_keys(notices, hour - 1) } else { listed }
}

fn may_hold(notices: [Notice], removal: Removal, hour: Int) -> Bool {
  keys = possible_keys(notices, hour)
  if removal is :of(key) { keys.has(key) } else { not keys.is_empty() }
}

fn removes(notices: [Notice], removal: Removal, hour: Int) -> Bool {
  is_first = notices.map(notice => notice.hour).min() == hour
  not may_hold(notices, removal, hour)
    and (may_hold(notices, removal, hour - 1) or removal is :all and is_first)
}

fn removal_hour(notices: [Notice], removal: Removal, step_hour: Int) -> Int? {
  hours = List.filled_by(10, hour => hour).filter(hour => removes(notices, removal, hour))
  if hours.last_where(hour => hour <= step_hour) is some(latest)
      and not may_hold(notices, removal, step_hour) {
    return latest
  }

  hours.first_where(hour => hour > step_hour)
}

// The parent had held the record, or had been heard from for `all`, and served none of it since.
fn is_safely_gone(notices: [Notice], removal: Removal, step_hour: Int, ttl: Int) -> Bool {
  for hour in step_hour - ttl..=step_hour {
    if may_hold(notices, removal, hour) { return false }
  }

  notices.any(
    notice => notice.hour <= step_hour - ttl and match removal {
      :of(key) => notice.listing.keys.has(key)
      :all => true
    }
  )
}

fn messages_at(notices: [Notice], hour: Int) -> Text {
  numbers = notices.filter(notice => notice.hour == hour).map(notice => "{notice.message}")
  "({if numbers.size > 1 { "messages" } else { "message" }} {numbers.join(", ")})"
}

// The longest TTL that the mail gives for the listing at `place`, or else 0.
pub fn Mail.stated_ttl(self, place: Size, listing: Listing) -> Int {
  var stated = List<Int>()
  if not listing.keys.is_empty() and listing.form is :zone_file(own) {
    directives = @listings[..place + 1].filter_map(above => above?.directive)
    stated.push(own else directives.last() else 0)
  }

  for index, other in @listings {
    hours = other?.ttl_line else continue
    owner = @listings[..index + 1].find_last_where(above => above?.has_domain_line() == true)
    if owner is none or owner == place { stated.push(hours) }
  }

  stated.max() else 0
}

fn ttl_warning(notices: [Notice], ttl: Int) -> Text? {
  longest = try notices.map(notice => notice.stated_ttl).max()
  if longest <= ttl { return none }
  source = try notices.first_where(notice => notice.stated_ttl == longest)
  "  WARNING: message {source.message} gives a longer TTL, of {longest * 3600}s"
}

fn history_lines(notices: [Notice]) -> List<Text> {
  if notices.is_empty() { return ["  no notices"] }

  var lines = List<Text>()
  for hour in 0..=9 {
    same_hour = notices.filter(notice => notice.hour == hour)
    if same_hour.is_empty() { continue }

    next = notices.map(notice => notice.hour).filter(later => later > hour).min()
    until = if next is some(end) { " until {clock(end)}" } else { "" }
    lines.push("  from {clock(hour)}{until} {messages_at(notices, hour)}")

    served = Key.all.filter(key => is_served(notices, key, hour))
    if served.is_empty() { lines.push("    no DS records") }
    for key in served { lines.push("    DS {record_of(key)}") }
    if not same_hour.all(notice => Set.of(notice.listing.keys) == Set.of(served)) {
      lines.push("    WARNING: these notices disagree, so only the records in all of them count")
    }
  }

  lines
}

fn step_lines(notices: [Notice], ttl: Int, step: Step, line_number: Int) -> List<Text> {
  title = "{clock(step.hour)} retire (log line {line_number})"
  if not step.is_checked() { return ["  unchecked {title}"] }
  has_passed = step.keys.all(key => is_safe(notices, key, step.hour, ttl))
    and step.removals.all(removal => is_safely_gone(notices, removal, step.hour, ttl))
  first: List<Text> = ["  {if has_passed { "ok" } else { "FLAGGED" }} {title}"]
  first
    + step.keys.flat_map(key => record_lines(notices, ttl, key, step.hour))
    + step.removals.flat_map(removal => removal_lines(notices, ttl, removal, step.hour))
}

fn Step.is_checked(self) -> Bool { @keys.size + @removals.size > 0 }

fn wait_lines(notices: [Notice], ttl: Int, hour: Int, step_hour: Int) -> List<Text> {
  source = "{clock(hour)} {messages_at(notices, hour)}"
  var lines: List<Text> = ["    confirmed {source}, TTL over at {clock(hour + ttl)}"]
  if step_hour < hour + ttl { lines.push("    taken {hour + ttl - step_hour}h too early") }
  lines
}

fn record_lines(notices: [Notice], ttl: Int, key: Key, step_hour: Int) -> List<Text> {
  var lines: List<Text> = ["    needs DS {record_of(key)}"]
  if confirmation_hour(notices, key, step_hour) is some(hour) {
    lines += wait_lines(notices, ttl, hour, step_hour)
  } else if withdrawal_hour(notices, key) is some(hour) {
    lines.push("    withdrawn {clock(hour)} {messages_at(notices, hour)}")
  } else {
    lines.push("    no notice confirms that record")
  }

  lines
}

fn removal_lines(notices: [Notice], ttl: Int, removal: Removal, step_hour: Int) -> List<Text> {
  target = if removal is :of(key) { "DS {record_of(key)}" } else { "all DS records" }
  var lines: List<Text> = ["    needs removal of {target}"]
  if removal_hour(notices, removal, step_hour) is some(hour) {
    lines += wait_lines(notices, ttl, hour, step_hour)
  } else if removal is :of(key) and not notices.any(notice => notice.listing.keys.has(key)) {
    lines.push("    no notice lists that record")
  } else if notices.map(notice => notice.hour).max() is some(hour) {
    lines.push("    not removed as of {clock(hour)} {messages_at(notices, hour)}")
  } else {
    lines.push("    no notice lists that domain")
  }

  lines
}

fn World.domain_lines(self, domain: Domain) -> List<Text> {
  notices = @notices_about(domain)
  ttl = @ttls[Int(domain)]

  var lines: List<Text> = ["{domain.text} (parent TTL {ttl * 3600}s)"]
  if ttl_warning(notices, ttl) is some(warning) { lines.push(warning) }
  lines += history_lines(notices)
  for hour in 0..=9 {
    for index, step in @steps {
      if step.domain == domain and step.hour == hour {
        lines += step_lines(notices, ttl, step, first_step_line + index)
      }
    }
  }

  lines + [""]
}

pub data Outcome { report: Text, exit_code: u8 }

// `only` has the domain of each `--only`.
pub fn World.outcome(self, only: [Domain] = []) -> Outcome {
  shown = declared.filter(domain => only.is_empty() or only.has(domain))
  var lines = shown.flat_map(domain => @domain_lines(domain))
  if only.is_empty() {
    lines.extend(["idle.test (parent TTL 0s)", "  no notices", ""])
  }

  for index in 0..@messages().size {
    if @rejection(index) is some(reason) { lines.push("REJECTED message {index + 1}: {reason}") }
  }

  checked = @steps.count(step => step.is_checked() and shown.has(step.domain))
  flagged = lines.count(line => line.starts_with("  FLAGGED"))
  rejected = lines.count(line => line.starts_with("REJECTED"))
  warnings = lines.count(line => line.contains("WARNING"))
  if rejected > 0 { lines.push("") }
  lines.push(
    "{checked.with_noun("step", "steps")} checked, {flagged} flagged, "
      + "{rejected.with_noun("notice", "notices")} rejected, "
      + "{warnings.with_noun("warning", "warnings")}\n"
  )
  Outcome {
    report: lines.join("\n"),
    exit_code: if flagged + rejected + warnings > 0 { 1 } else { 0 },
  }
}
