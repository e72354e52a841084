// dsmail [--only NAME]... MAILBOX LOG
//
// Reads the two files, prints the report and chooses the exit code.
import cli
import io
import system
import ./domain
import ./inbox { Inbox }
import ./mailbox { Mailbox }
import ./report { Report }
import ./step_log { StepLog }

// Rebuilds each domain's parent DS history from an mbox file of registrar notices, and flags the
// rollover steps in LOG that came before the confirmation plus the parent's TTL.
data Options {
  mailbox: cli.File,        // the registrar's notices, in mbox format
  log: cli.File,            // your domains and rollover steps
  only: List<cli.AnyText>,  // show just this domain, and every rejected notice
}

Options is cli.Cli { mailbox as "MAILBOX", log as "LOG", only as "--only NAME" }

table Exit    | code: u8 {
  clean       | 0
  findings    | 1
  bad_input   | 2
  lost_output | 3
}

data BadInput { message: Text }

fn read_log(file: cli.File) -> StepLog {
  text = io.read_text(file.path()) catch e { fail BadInput { message: e.unquoted() } }
  step_log.parse(text) catch bad {
    fail BadInput { message: "{file.text()}:{bad.line_number}: {bad.problem.message()}" }
  }
}

spec fn is_chosen(options: Options, name: domain.Name) -> Bool {
  any argument in options.only { domain.parse(argument.text()) == name }
}

spec fn has_every_choice(log: StepLog, options: Options) -> Bool {
  every argument in options.only {
    domain.parse(argument.text()) is some(name) and log.zones.has(name)
  }
}

fn chosen_domains(options: Options, log: StepLog) -> Set<domain.Name> {
  claim succeeds == has_every_choice(log, options)
  claim if succeeds {
    every name: domain.Name { result.has(name) == is_chosen(options, name) }
  }

  var chosen = Set<domain.Name>()
  for argument in options.only {
    typed = argument.text()
    name = domain.parse(typed)
      else fail BadInput { message: "--only \"{typed}\": the domain's name isn't valid" }
    if not log.zones.has(name) {
      fail BadInput {
        message: "--only \"{typed}\": {options.log.text()} has no `domain` line for it",
      }
    }

    chosen.add(name)
  }

  chosen
}

fn read_mailbox(file: cli.File, log: StepLog) -> Inbox {
  var source = io.reader(file.path()), mails = Mailbox.new()
  var received = Inbox.new(), number = 0
  while mails.next(() => source.next()) is some(mail) {
    number += 1
    received.receive(log, number, mail)
  }

  received
}

fn build_report(options: Options) -> Report {
  // The report is on the log's chosen domains, or on all if none is chosen, and each is unchanged.
  claim before Report.of(shown, _) {
    last read_log returned whole and every name: domain.Name {
      if options.only.is_empty() or is_chosen(options, name) {
        identical(shown.zones.get(name), whole.zones.get(name))
      } else {
        not shown.zones.has(name)
      }
    }
  }

  // The harms are that choosing a domain loses a notice, or that a mistyped name gets an all-clear.
  claim before read_mailbox(_, known) { last read_log returned whole and identical(known, whole) }
  claim before Report.of(_, used) { last read_mailbox returned found and identical(used, found) }
  claim before Report.of(shown, _) { has_every_choice(shown, options) }

  var log = read_log(options.log)
  chosen = chosen_domains(options, log)
  received = read_mailbox(options.mailbox, log) catch e {
    message = match e {
      io.Error(failure) => failure.unquoted()
      else => "{options.mailbox.text()}: {e}"
    }

    fail BadInput { message }
  }

  // This comes after the mailbox, or a notice that names another domain would be rejected.
  if not options.only.is_empty() { log.zones.retain((name, _) => chosen.has(name)) }
  Report.of(log, received)
}

fn report_error(exit: Exit, message: Str) -> u8 {
  io.report(exit.code, "dsmail: {system.unquoted_line(message)}")
}

fn main() -> u8 {
  // The report can't depend on when it's made, or on chance.
  claim never uses Clock
  claim never uses Random

  // A report is printed whole, and the exit code says whether it's clean, or that output was lost.
  claim every Report.of(_, _) returned made {
    if io.with_stdout never failed {
      io.printed() == made.text.bytes and result == if made.is_clean() { 0 } else { 1 }
    } else {
      result == 3
    }
  }

  // Unless the arguments only got help or an error, there's a report or the exit code is 2.
  claim cli.read failed or Report.of returned _ or result == 2

  options = cli.read<Options>("dsmail") catch e { return cli.report(e) }
  findings = build_report(options) catch bad { return report_error(:bad_input, bad.message) }
  io.with_stdout(add => add(findings.text)) catch e {
    return report_error(:lost_output, "the report is incomplete: {e.text()}")
  }

  if findings.is_clean() { Exit.clean.code } else { Exit.findings.code }
}
