// These tests run the real main on a simulated machine.
import server/scenarios { CommandResult, run_command, start_command, write_file }
import ./mail_writer
import ./model { World }
import ./samples { record_of }

const separator = "From registrar@example.net Fri Jan  1 00:00:00 2027\n"

const folder_data: Text =
  "{separator}X-IMAP: 1 1\nSubject: DON'T DELETE THIS MESSAGE -- FOLDER INTERNAL DATA\n\n\n"

fn sample_mailbox() -> Text {
  "{separator}Date: 1 Jan 2027 10:00 +0100\n\nDomain: a.test\nDS: {record_of(:first)}\n\n"
}

fn log_with_step_at(time_of_day: Str) -> Text {
  "domain a.test ttl 3600\n2027-01-01T{time_of_day}Z a.test retire needs {record_of(:first)}\n"
}

fn with_files(mailbox: Str, log: Str, scene: fn()) {
  scenarios.run(main, autostart: false, files: [("mbox", mailbox), ("log", log)], scene)
}

test "a step that waited exits with 0" with scenarios {
  stdout = """
    a.test (parent TTL 3600s)
      from 2027-01-01T09:00:00Z (message 1)
        DS {record_of(:first)}
      ok 2027-01-01T10:00:00Z retire (log line 2)
        needs DS {record_of(:first)}
        confirmed 2027-01-01T09:00:00Z (message 1), TTL over at 2027-01-01T10:00:00Z

    1 step checked, 0 flagged, 0 notices rejected, 0 warnings

    """
  with_files(each("", folder_data) + sample_mailbox(), log_with_step_at("10:00:00"), () => {
    expect run_command("mbox log") == CommandResult { stdout }
  })
}

test "past the mailbox's start, what looks like folder data is still reported" with scenarios {
  with_files(sample_mailbox() + folder_data, log_with_step_at("10:00:00"), () => {
    outcome = run_command("mbox log")
    expect outcome.exit_code == 1 and outcome.stdout.contains("\nREJECTED message 2 ")
  })
}

test "a notice that ran into the one before doesn't take its date" with scenarios {
  earlier = "{separator}Date: 1 Jan 2027 00:00 +0000\n\na.test. IN DS {record_of(:second)}\n"
  later = "Date: 1 Jan 2027 09:30 +0000\n\na.test. IN DS {record_of(:first)}\n"
  joint = each("Regards{separator}", "\nFrom root\n")
  with_files(earlier + joint + later, log_with_step_at("10:00:00"), () => {
    outcome = run_command("mbox log")
    expect outcome.exit_code == 1 and outcome.stdout.contains("\nREJECTED message 1: ")
  })
}

test "a step that's a second early exits with 1" with scenarios {
  with_files(sample_mailbox(), log_with_step_at("09:59:59"), () => {
    outcome = run_command("mbox log")
    expect outcome.exit_code == 1 and outcome.stdout.contains("taken 1s too early\n")
  })
}

test "an empty mailbox confirms nothing" with scenarios {
  with_files("", log_with_step_at("10:00:00"), () => {
    outcome = run_command("mbox log")
    expect outcome.exit_code == 1 and outcome.stdout.contains("no notice confirms that record\n")
  })
}

fn refusal(message: Str) -> CommandResult {
  CommandResult { exit_code: 2, stderr: "dsmail: {message}\n" }
}

test "input that can't be used exits with 2, and there's no report" with scenarios {
  with_files(sample_mailbox(), log_with_step_at("10:00:00"), () => {
    expect run_command("x log") == refusal("x: no such file or folder")
    expect run_command("mbox x") == refusal("x: no such file or folder")
    expect run_command("log log") == refusal("log: {mbox.FormatError {}}")
    expect run_command("mbox").exit_code == 2

    write_file("log", "\ndomain a.test\n")
    expect run_command("mbox log") == refusal("log:2: expected `domain NAME ttl SECONDS`")
  })
}

test "a reader that goes away ends the tool with 141" with scenarios {
  with_files(sample_mailbox(), log_with_step_at("10:00:00"), () => {
    process = start_command("mbox log")
    process.close_output()
    expect process.wait_for_exit(1m) == 141
  })
}

test "the whole report matches the model, and is the same each time" (world: World) with scenarios {
  mailbox = world.mails.map(mail => "{separator}{mail_writer.message_text(mail)}\n").join("")
  expected = world.outcome()
  with_files(mailbox, world.log_text(), () => {
    outcome = run_command("mbox log")
    expect outcome == CommandResult { stdout: expected.report, exit_code: expected.exit_code }
    expect run_command("mbox log") == outcome
  })
}
