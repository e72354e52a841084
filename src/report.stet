// Writes the report: each domain's history and steps, the rejected notices, and a summary.
import printf
import ./domain
import ./history { Confirmation, Entry, History }
import ./inbox { Inbox, Rejection }
import ./plain_record
import ./removal
import ./step_log { Need, Step, StepLog, Zone }
import ./timing { TtlSeconds, Verdict }

pub type Report {
  pub readonly text: Text = "",
  checked_steps: Int = 0,
  flagged_steps: Int = 0,
  rejected_notices: Int = 0,
  warnings: Int = 0,
}

table Mark  | word: Str {
  unchecked | "unchecked"
  ok        | "ok"
  flagged   | "FLAGGED"
}

spec fn is_met(
  need: Need,
  confirmations: [Confirmation],
  ttl: TtlSeconds,
  step_at: Moment,
) -> Bool {
  opaque
  match need {
    :record(record) => plain_record.has_waited(confirmations, ttl, record, step_at)
    :removal(target) => removal.has_waited(confirmations, ttl, target, step_at)
  }
}

// The mark that a step has earned, by a domain's confirmations and its TTL.
spec fn due_mark(step: Step, confirmations: [Confirmation], ttl: TtlSeconds) -> Mark {
  opaque
  if step.needs.is_empty() { return :unchecked }
  is_ok = every need in step.needs { is_met(need, confirmations, ttl, step.at) }
  if is_ok { :ok } else { :flagged }
}

spec fn count_to_flag(steps: [Step], confirmations: [Confirmation], ttl: TtlSeconds) -> Int {
  steps.count(step => due_mark(step, confirmations, ttl) is :flagged)
}

pub fn Report.of(log: StepLog, received: Inbox) -> Report uses nothing {
  // Every step has its line, and is marked by its own domain's confirmations and TTL.
  claim every name, zone in log.zones {
    every step in zone.steps {
      spec mark = due_mark(step, received.confirmations_for(name), zone.parent_ttl)
      shows(result.text, step_line(step, mark))
    }
  }

  // No other step counts as flagged.
  claim result.flagged_steps == log.zones.entry_list().sum(each => {
    count_to_flag(each.value.steps, received.confirmations_for(each.key), each.value.parent_ttl)
  })

  // Every rejected notice has its line.
  claim every rejection in received.rejections { shows(result.text, rejection_line(rejection)) }
  claim result.rejected_notices == received.rejections.size

  // The harm is an all-clear that hides an early step or a rejected notice.
  claim if result.is_clean() {
    received.rejections.is_empty() and every name, zone in log.zones {
      every step in zone.steps {
        every need in step.needs {
          is_met(need, received.confirmations_for(name), zone.parent_ttl, step.at)
        }
      }
    }
  }

  var report = Report {}
  for name, zone in log.zones { report.add_zone(name, zone, received) }
  report.add_rejections(received.rejections)
  report.add_summary()
  report
}

pub fn Report.is_clean(self) -> Bool {
  @flagged_steps == 0 and @rejected_notices == 0 and @warnings == 0
}

// Every line goes through here, so that no mail can forge a line or send codes to a terminal.
fn Report.add_line(edit self, line: Str) {
  claim shows(@text, line) and keeps(@text, old @text)

  @text.add("{printf.replace_control_chars(line)}\n")
}

// The text has this line, in the form that's safe to print.
spec fn shows(text: Str, line: Str) -> Bool {
  opaque
  if printf.replace_control_chars(line) returns safe { text.bytes.contains(safe + "\n") }
}

// The text still has every line that it had before.
spec fn keeps(text: Str, before: Str) -> Bool {
  every line: Text {
    if shows(before, line) { shows(text, line) }
  }
}

fn Report.add_zone(edit self, name: domain.Name, zone: Zone, received: Inbox) {
  spec confirmations = received.confirmations_for(name)
  claim every step in zone.steps {
    shows(@text, step_line(step, due_mark(step, confirmations, zone.parent_ttl)))
  }

  claim @flagged_steps
    == old @flagged_steps + count_to_flag(zone.steps, confirmations, zone.parent_ttl)
  claim keeps(@text, old @text)

  @add_line("{name} (parent TTL {zone.parent_ttl}s)")
  if received.longest_ttls.get(name) is some(stated) and stated.seconds > zone.parent_ttl {
    @warnings += 1
    @add_line("  WARNING: message {stated.message} gives a longer TTL, of {stated.seconds}s")
  }

  past = received.history(name)
  if past.entries.is_empty() { @add_line("  no notices") }
  for entry in past.entries { @add_entry(entry) }
  in_order = zone.steps.sorted_by(each => each.at)
  for done, step in in_order {
    invariant @flagged_steps
      == old @flagged_steps + count_to_flag(in_order[..done], confirmations, zone.parent_ttl)

    @add_step(step, past, zone.parent_ttl, proof_only(confirmations))
  }

  @add_line("")
}

fn Report.add_entry(edit self, entry: Entry) {
  claim keeps(@text, old @text)

  end = if entry.until is some(until) { " until {time_text(until)}" } else { "" }
  @add_line("  from {time_text(entry.from)}{end} ({messages_text(entry)})")
  if entry.records.is_empty() { @add_line("    no DS records") }
  for record in entry.records.keys().sorted() { @add_line("    DS {record}") }
  if entry.is_disputed {
    @warnings += 1
    @add_line("    WARNING: these notices disagree, so only the records in all of them count")
  }
}

fn Report.add_step(
  edit self,
  step: Step,
  past: History,
  ttl: TtlSeconds,
  confirmations: ProofOnly<[Confirmation]>,
) {
  proved require past.is_built_from(confirmations)
  spec mark = due_mark(step, confirmations, ttl)
  claim shows(@text, step_line(step, mark)) and keeps(@text, old @text)
  claim @flagged_steps == old @flagged_steps + if mark is :flagged { 1 } else { 0 }

  if step.needs.is_empty() {
    @add_line(step_line(step, :unchecked))
    return
  }

  verdicts = step.needs.map(need => judge(need, past, ttl, step.at, confirmations))
  is_flagged = verdicts.any(verdict => verdict is not :in_time(_))
  prove every index in 0..step.needs.size {
    (verdicts[index] is :in_time(_)) == is_met(step.needs[index], confirmations, ttl, step.at)
  }

  @checked_steps += 1
  if is_flagged { @flagged_steps += 1 }
  @add_line(step_line(step, if is_flagged { :flagged } else { :ok }))
  for index, need in step.needs {
    @add_line("    needs {need_text(need)}")
    @add_verdict(verdicts[index], past, ttl, step.at)
  }
}

fn judge(
  need: Need,
  past: History,
  ttl: TtlSeconds,
  step_at: Moment,
  confirmations: ProofOnly<[Confirmation]>,
) -> Verdict {
  proved require past.is_built_from(confirmations)
  claim (result is :in_time(_)) == is_met(need, confirmations, ttl, step_at)

  match need {
    :record(record) => {
      proof plain_record.passes_exactly_after_waiting(confirmations, past, ttl, record, step_at)
      plain_record.judge(past, ttl, record, step_at)
    }
    :removal(target) => {
      proof removal.passes_exactly_after_waiting(confirmations, past, ttl, target, step_at)
      removal.judge(past, ttl, target, step_at)
    }
  }
}

fn Report.add_verdict(
  edit self,
  verdict: Verdict,
  past: History,
  ttl: TtlSeconds,
  step_at: Moment,
) {
  claim keeps(@text, old @text)

  match verdict {
    :in_time(index) => @add_wait(past.entries[index], ttl)
    :too_early(index) => {
      entry = past.entries[index]
      @add_wait(entry, ttl)
      @add_line("    taken {duration_text(timing.safe_from(entry, ttl) - step_at)} too early")
    }
    :withdrawn(index) => @add_line("    withdrawn {source_text(past.entries[index])}")
    :unconfirmed => @add_line("    no notice confirms that record")
    :not_removed(index) => @add_line("    not removed as of {source_text(past.entries[index])}")
    :unlisted_record => @add_line("    no notice lists that record")
    :unlisted_domain => @add_line("    no notice lists that domain")
  }
}

fn Report.add_wait(edit self, entry: Entry, ttl: TtlSeconds) {
  safe_from = time_text(timing.safe_from(entry, ttl))
  @add_line("    confirmed {source_text(entry)}, TTL over at {safe_from}")
}

fn Report.add_rejections(edit self, rejections: [Rejection]) {
  claim every rejection in rejections { shows(@text, rejection_line(rejection)) }
  claim @rejected_notices == rejections.size and keeps(@text, old @text)

  @rejected_notices = rejections.size
  for rejection in rejections { @add_line(rejection_line(rejection)) }
  if not rejections.is_empty() { @add_line("") }
}

fn Report.add_summary(edit self) {
  checked = @checked_steps.with_noun("step", "steps")
  flagged = @flagged_steps.with_commas()
  rejected = @rejected_notices.with_noun("notice", "notices")
  warnings = @warnings.with_noun("warning", "warnings")
  @add_line("{checked} checked, {flagged} flagged, {rejected} rejected, {warnings}")
}

fn step_line(step: Step, mark: Mark) -> Text {
  "  {mark.word} {time_text(step.at)} {step.action} (log line {step.line_number})"
}

fn need_text(need: Need) -> Text {
  match need {
    :record(record) => "DS {record}"
    :removal(:record(record)) => "removal of DS {record}"
    :removal(:all) => "removal of all DS records"
  }
}

fn rejection_line(rejection: Rejection) -> Text {
  subject = if rejection.subject is some(words) { " \"{words}\"" } else { "" }
  "REJECTED message {rejection.message}{subject}: {rejection.reason.message()}"
}

fn source_text(entry: Entry) -> Text { "{time_text(entry.from)} ({messages_text(entry)})" }

fn messages_text(entry: Entry) -> Text {
  noun = if entry.messages.size == 1 { "message" } else { "messages" }
  "{noun} {entry.messages.map(number => "{number}").join(", ")}"
}

// `time.format` would clamp a wait that ends after the year 9999.
fn time_text(moment: Moment) -> Text { "{moment}".replace(".000Z", "Z") }

// Writes a positive duration as in "1d 2h 30s".
fn duration_text(duration: Duration) -> Text {
  var parts = List<Text>(), rest = duration
  for (unit, letter) in [(24h, "d"), (1h, "h"), (1m, "m")] {
    count = rest / unit
    if count > 0 { parts.push("{count}{letter}") }
    rest -= unit * count
  }

  if rest > 0s { parts.push("{rest}") }
  parts.join(" ")
}
