// Writes the report: each domain's history and steps, the rejected notices, and a summary.
import printf
import ./domain
import ./history { Entry, History }
import ./inbox { Inbox, Rejection }
import ./step_log { Step, StepLog, Zone }
import ./timing { TtlSeconds }

pub type Report {
  pub readonly text: Text = "",
  checked_steps: Int = 0,
  flagged_steps: Int = 0,
  rejected_notices: Int = 0,
  warnings: Int = 0,
}

pub fn Report.of(log: StepLog, received: Inbox) -> Report uses nothing {
  var report = Report {}
  for name, zone in log.zones { report.add_zone(name, zone, received) }
  report.add_rejections(received.rejections)
  report.add_summary()
  report
}

pub fn Report.is_clean(self) -> Bool {
  @flagged_steps == 0 and @rejected_notices == 0 and @warnings == 0
}

// Every line goes through here, so that no mail can forge a line or send codes to a terminal.
fn Report.add_line(edit self, line: Str) { @text.add("{printf.replace_control_chars(line)}\n") }

fn Report.add_zone(edit self, name: domain.Name, zone: Zone, received: Inbox) {
  @add_line("{name} (parent TTL {zone.parent_ttl}s)")
  if received.longest_ttls.get(name) is some(stated) and stated.seconds > zone.parent_ttl {
    @warnings += 1
    @add_line("  WARNING: message {stated.message} gives a longer TTL, of {stated.seconds}s")
  }

  past = received.history(name)
  if past.entries.is_empty() { @add_line("  no notices") }
  for entry in past.entries { @add_entry(entry) }
  for step in zone.steps.sorted_by(each => each.at) { @add_step(step, past, zone.parent_ttl) }
  @add_line("")
}

fn Report.add_entry(edit self, entry: Entry) {
  end = if entry.until is some(until) { " until {time_text(until)}" } else { "" }
  @add_line("  from {time_text(entry.from)}{end} ({messages_text(entry)})")
  if entry.records.is_empty() { @add_line("    no DS records") }
  for record in entry.records.keys().sorted() { @add_line("    DS {record}") }
  if entry.is_disputed {
    @warnings += 1
    @add_line("    WARNING: these notices disagree, so only the records in all of them count")
  }
}

fn Report.add_step(edit self, step: Step, past: History, ttl: TtlSeconds) {
  title = "{time_text(step.at)} {step.action} (log line {step.line_number})"
  record = step.needs else {
    @add_line("  unchecked {title}")
    return
  }

  verdict = timing.judge(past, ttl, record, step.at)
  is_flagged = verdict is not :in_time(_)
  @checked_steps += 1
  if is_flagged { @flagged_steps += 1 }
  @add_line("  {if is_flagged { "FLAGGED" } else { "ok" }} {title}")
  @add_line("    needs DS {record}")

  match verdict {
    :in_time(index) => @add_wait(past.entries[index], ttl)
    :too_early(index) => {
      entry = past.entries[index]
      @add_wait(entry, ttl)
      @add_line("    taken {duration_text(timing.safe_from(entry, ttl) - step.at)} too early")
    }
    :withdrawn(index) => @add_line("    withdrawn {source_text(past.entries[index])}")
    :unconfirmed => @add_line("    no notice confirms that record")
  }
}

fn Report.add_wait(edit self, entry: Entry, ttl: TtlSeconds) {
  safe_from = time_text(timing.safe_from(entry, ttl))
  @add_line("    confirmed {source_text(entry)}, TTL over at {safe_from}")
}

fn Report.add_rejections(edit self, rejections: [Rejection]) {
  @rejected_notices = rejections.size
  for rejection in rejections {
    subject = if rejection.subject is some(words) { " \"{words}\"" } else { "" }
    @add_line("REJECTED message {rejection.message}{subject}: {rejection.reason.message()}")
  }

  if not rejections.is_empty() { @add_line("") }
}

fn Report.add_summary(edit self) {
  checked = @checked_steps.with_noun("step", "steps")
  flagged = @flagged_steps.with_commas()
  rejected = @rejected_notices.with_noun("notice", "notices")
  warnings = @warnings.with_noun("warning", "warnings")
  @add_line("{checked} checked, {flagged} flagged, {rejected} rejected, {warnings}")
}

fn source_text(entry: Entry) -> Text { "{time_text(entry.from)} ({messages_text(entry)})" }

fn messages_text(entry: Entry) -> Text {
  noun = if entry.messages.size == 1 { "message" } else { "messages" }
  "{noun} {entry.messages.map(number => "{number}").join(", ")}"
}

// `time.format` would clamp a wait that ends after the year 9999.
fn time_text(moment: Moment) -> Text { "{moment}".replace(".000Z", "Z") }

// Writes a positive duration as in "1d 2h 30s".
fn duration_text(duration: Duration) -> Text {
  var parts = List<Text>(), rest = duration
  for (unit, letter) in [(24h, "d"), (1h, "h"), (1m, "m")] {
    count = rest / unit
    if count > 0 { parts.push("{count}{letter}") }
    rest -= unit * count
  }

  if rest > 0s { parts.push("{rest}") }
  parts.join(" ")
}
