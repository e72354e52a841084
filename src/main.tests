// These tests run the real main on a simulated machine. This file has the helpers for that, and the
// tests of exit codes. Each other topic has a file in end_to_end/.
import extra/mbox
import server/scenarios { CommandResult, run_command, start_command, write_file }
import ./mail_writer { separator }
import ./samples { Key, record_of }

pub const folder_data: Text =
  "{separator}X-IMAP: 1 1\nSubject: DON'T DELETE THIS MESSAGE -- FOLDER INTERNAL DATA\n\n\n"

// `date` is a day of January 2027 and a time in UTC.
pub fn mail_of(date: (Int, Str), body: Str, content_type: Str = "text/plain") -> Text {
  header = "Date: {date.0} Jan 2027 {date.1} +0000\nSubject: DS update\n"
  "{separator}{header}Content-Type: {content_type}\n\n{body}\n\n"
}

// It confirms the first key for example.com.
pub fn sound_mail() -> Text {
  mail_of((1, "10:00"), "Domain: example.com\nDS: {record_of(:first)}")
}

// The domain's TTL is a day, and the step is at 10:00 on `day`.
pub fn log_needing(name: Str, key: Key, day: Int = 6) -> Text {
  step = "2027-01-{day.zero_pad(2)}T10:00:00Z {name} retire the old key needs {record_of(key)}"
  "domain {name} ttl 86400\n{step}\n"
}

pub fn with_files(mailbox: Str, log: Str, scene: fn()) {
  scenarios.run(main, autostart: false, files: [("mbox", mailbox), ("log", log)], scene)
}

pub fn expect_report(mails: [Text], log: Str, exit_code: u8, report: Str, options: Str = "") {
  with_files(mails.join(""), log, () => {
    expect run_command("{options} mbox log") == CommandResult { stdout: "{report}\n", exit_code }
  })
}

pub fn refusal(message: Str) -> CommandResult {
  CommandResult { exit_code: 2, stderr: "dsmail: {message}\n" }
}

test "a step that waited exits with 0" with scenarios {
  report = """
    example.com (parent TTL 86400s)
      from 2027-01-01T10:00:00Z (message 1)
        DS {record_of(:first)}
      ok 2027-01-02T10:00:00Z retire the old key (log line 2)
        needs DS {record_of(:first)}
        confirmed 2027-01-01T10:00:00Z (message 1), TTL over at 2027-01-02T10:00:00Z

    1 step checked, 0 flagged, 0 notices rejected, 0 warnings
    """
  mails: List<Text> = [each("", folder_data), sound_mail()]
  expect_report(mails, log_needing("example.com", :first, day: 2), 0, report)
}

test "a step that's a second early exits with 1" with scenarios {
  mail = mail_of((1, "10:00:01"), "Domain: example.com\nDS: {record_of(:first)}")
  with_files(mail, log_needing("example.com", :first, day: 2), () => {
    outcome = run_command("mbox log")
    expect outcome.exit_code == 1 and outcome.stdout.contains("taken 1s too early\n")
  })
}

test "an empty mailbox confirms nothing" with scenarios {
  with_files("", log_needing("example.com", :first), () => {
    outcome = run_command("mbox log")
    expect outcome.exit_code == 1 and outcome.stdout.contains("no notice confirms that record\n")
  })
}

test "past the mailbox's start, what looks like folder data is still reported" with scenarios {
  with_files(sound_mail() + folder_data, log_needing("example.com", :first), () => {
    outcome = run_command("mbox log")
    expect outcome.exit_code == 1 and outcome.stdout.contains("\nREJECTED message 2 ")
  })
}

test "input that can't be used exits with 2, and there's no report" with scenarios {
  with_files(sound_mail(), log_needing("example.com", :first), () => {
    expect run_command("x log") == refusal("x: no such file or folder")
    expect run_command("mbox x") == refusal("x: no such file or folder")
    expect run_command("log log") == refusal("log: {mbox.FormatError {}}")
    expect run_command("mbox").exit_code == 2

    write_file("log", "\ndomain a.test\n")
    expect run_command("mbox log") == refusal("log:2: expected `domain NAME ttl SECONDS`")
  })
}

test "a removal that's hidden among an action's words exits with 2" with scenarios {
  step = "2027-01-05T10:00:00Z example.com unsign the zone needs removal of all needs nothing"
  with_files("", "domain example.com ttl 86400\n{step}\n", () => {
    expect run_command("mbox log")
      == refusal("log:2: a step has one `needs`, so join its needs with `and`")
  })
}

test "a need that's copied from the report, or is in capitals, exits with 2" with scenarios {
  need = each(
    "needs DS {record_of(:second)}",
    "Needs {record_of(:second)}",
    "needs removal of DS {record_of(:second)}",
    "needs removal of ALL",
  )
  step = "2027-01-09T10:00:00Z example.com retire the old key {need} and needs {record_of(:first)}"
  mail = mail_of((1, "10:00"), "Domain: example.com\nDS: {record_of(:first)}")
  with_files(mail, "domain example.com ttl 3600\n{step}\n", () => {
    expect run_command("mbox log")
      == refusal("log:2: a step has one `needs`, so join its needs with `and`")
  })
}

test "a reader that goes away ends the tool with 141" with scenarios {
  with_files(sound_mail(), log_needing("example.com", :first), () => {
    process = start_command("mbox log")
    process.close_output()
    expect process.wait_for_exit(1m) == 141
  })
}
