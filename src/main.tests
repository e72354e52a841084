// These tests run the real main on a simulated machine.
import codec
import extra/mbox
import server/scenarios { CommandResult, run_command, start_command, write_file }
import ./mail_writer { mailbox_of, separator }
import ./samples { Key, record_of }

pub const folder_data: Text =
  "{separator}X-IMAP: 1 1\nSubject: DON'T DELETE THIS MESSAGE -- FOLDER INTERNAL DATA\n\n\n"

// `date` is a day of January 2027 and a time in UTC.
pub fn mail_of(date: (Int, Str), body: Str, content_type: Str = "text/plain") -> Text {
  header = "Date: {date.0} Jan 2027 {date.1} +0000\nSubject: DS update\n"
  "{separator}{header}Content-Type: {content_type}\n\n{body}\n\n"
}

// It confirms the first key for example.com.
pub fn sound_mail() -> Text {
  mail_of((1, "10:00"), "Domain: example.com\nDS: {record_of(:first)}")
}

// The domain's TTL is a day, and the step is at 10:00 on `day`.
pub fn log_needing(name: Str, key: Key, day: Int = 6) -> Text {
  step = "2027-01-{day.zero_pad(2)}T10:00:00Z {name} retire the old key needs {record_of(key)}"
  "domain {name} ttl 86400\n{step}\n"
}

pub fn with_files(mailbox: Str, log: Str, scene: fn()) {
  scenarios.run(main, autostart: false, files: [("mbox", mailbox), ("log", log)], scene)
}

pub fn expect_report(mails: [Text], log: Str, exit_code: u8, report: Str, options: Str = "") {
  with_files(mails.join(""), log, () => {
    expect run_command("{options} mbox log") == CommandResult { stdout: "{report}\n", exit_code }
  })
}

pub fn refusal(message: Str) -> CommandResult {
  CommandResult { exit_code: 2, stderr: "dsmail: {message}\n" }
}

test "a step that waited exits with 0" with scenarios {
  report = """
    example.com (parent TTL 86400s)
      from 2027-01-01T10:00:00Z (message 1)
        DS {record_of(:first)}
      ok 2027-01-02T10:00:00Z retire the old key (log line 2)
        needs DS {record_of(:first)}
        confirmed 2027-01-01T10:00:00Z (message 1), TTL over at 2027-01-02T10:00:00Z

    1 step checked, 0 flagged, 0 notices rejected, 0 warnings
    """
  mails: List<Text> = [each("", folder_data), sound_mail()]
  expect_report(mails, log_needing("example.com", :first, day: 2), 0, report)
}

test "past the mailbox's start, what looks like folder data is still reported" with scenarios {
  with_files(sound_mail() + folder_data, log_needing("example.com", :first), () => {
    outcome = run_command("mbox log")
    expect outcome.exit_code == 1 and outcome.stdout.contains("\nREJECTED message 2 ")
  })
}

test "a step that's a second early exits with 1" with scenarios {
  mail = mail_of((1, "10:00:01"), "Domain: example.com\nDS: {record_of(:first)}")
  with_files(mail, log_needing("example.com", :first, day: 2), () => {
    outcome = run_command("mbox log")
    expect outcome.exit_code == 1 and outcome.stdout.contains("taken 1s too early\n")
  })
}

test "an empty mailbox confirms nothing" with scenarios {
  with_files("", log_needing("example.com", :first), () => {
    outcome = run_command("mbox log")
    expect outcome.exit_code == 1 and outcome.stdout.contains("no notice confirms that record\n")
  })
}

test "a reply or a forwarded notice doesn't bring a record back" with scenarios {
  listing = "Domain: example.com\nDS: {record_of(:first)}"
  both = "{listing}\nDS: {record_of(:second)}"
  reply = "Yes, we sent that.\n\n-----Original Message-----\nSent: 1 January 2027\n\n{both}"
  forwarded = "<div>For your files.</div><div>---------- Forwarded message ---------</div>"
    + "<div>Domain: example.com</div><div>DS: {record_of(:second)}</div>"
  mails = [
    mail_of((1, "10:00"), both),
    mail_of((2, "10:00"), listing),
    mail_of((3, "10:00"), reply),
    mail_of((4, "10:00"), forwarded, "text/html"),
  ]
  report = """
    example.com (parent TTL 86400s)
      from 2027-01-01T10:00:00Z until 2027-01-02T10:00:00Z (message 1)
        DS {record_of(:first)}
        DS {record_of(:second)}
      from 2027-01-02T10:00:00Z (message 2)
        DS {record_of(:first)}
      FLAGGED 2027-01-06T10:00:00Z retire the old key (log line 2)
        needs DS {record_of(:second)}
        withdrawn 2027-01-02T10:00:00Z (message 2)

    REJECTED message 3 "DS update": it lists no domain's DS records
    REJECTED message 4 "DS update": it lists no domain's DS records

    1 step checked, 1 flagged, 2 notices rejected, 0 warnings
    """
  expect_report(mails, log_needing("example.com", :second), 1, report)
}

test "what a notice quotes doesn't reject it" with scenarios {
  body = """
    We have read your original message.
    Domain: example.com
    DS: {record_of(:second)}

    --- ORIGINAL MESSAGE ---
    Requested:
    Domain: example.com
    DS: {record_of(:twin)}
    Domain: other.example
    DS: 1 13 2 ABC
    """
  report = """
    example.com (parent TTL 86400s)
      from 2027-01-04T10:00:00Z (message 1)
        DS {record_of(:second)}
      ok 2027-01-06T10:00:00Z retire the old key (log line 2)
        needs DS {record_of(:second)}
        confirmed 2027-01-04T10:00:00Z (message 1), TTL over at 2027-01-05T10:00:00Z

    1 step checked, 0 flagged, 0 notices rejected, 0 warnings
    """
  expect_report([mail_of((4, "10:00"), body)], log_needing("example.com", :second), 0, report)
}

test "a notice may name its registrar and its name servers" with scenarios {
  (start, end) = ("Domain: example.com", "DS: {record_of(:second)}")
  details = "Registrar: Names.example, Inc.\nName servers: ns1.host.example, ns2.host.example"
  mails = [
    mail_of((3, "10:00"), "{start}\n{details}\n{end}"),
    mail_of((4, "10:00"), "{start}\nNAMESERVERS: ns1.host.example\nNS: ns2.host.example\n{end}"),
  ]
  report = """
    example.com (parent TTL 86400s)
      from 2027-01-03T10:00:00Z until 2027-01-04T10:00:00Z (message 1)
        DS {record_of(:second)}
      from 2027-01-04T10:00:00Z (message 2)
        DS {record_of(:second)}
      ok 2027-01-04T10:00:00Z retire the old key (log line 2)
        needs DS {record_of(:second)}
        confirmed 2027-01-03T10:00:00Z (message 1), TTL over at 2027-01-04T10:00:00Z

    1 step checked, 0 flagged, 0 notices rejected, 0 warnings
    """
  expect_report(mails, log_needing("example.com", :second, day: 4), 0, report)
}

test "a hidden record is passed over, but one that only may be hidden rejects its notice"
    with scenarios {
  listing = "<p>Domain: example.com</p><p>DS: {record_of(:first)}</p>"
  line = "DS: {record_of(:second)}"
  on_phone = "<style>@media (max-width:600px)\{.x\{display:none}}</style>"
  struck = "<style>.x\{text-decoration:line-through}</style>"
  mails = [
    mail_of((1, "10:00"), "{listing}<p style=\"display:none\">{line}</p>", "text/html"),
    mail_of((2, "10:00"), "{struck}{listing}<p class=x>{line}</p>", "text/html"),
    mail_of((3, "10:00"), "{on_phone}{listing}<p class=x>{line}</p>", "text/html"),
    mail_of((4, "10:00"), "{listing}<p><s>{line}</p>", "text/html"),
    mail_of((5, "10:00"), "{on_phone}{listing}<p class=x>Thank you.</p>", "text/html"),
  ]
  log = """
    domain example.com ttl 3600
    2027-01-09T10:00:00Z example.com retire the old key needs {record_of(:first)}
    2027-01-09T10:00:00Z example.com retire the old key needs {record_of(:second)}
    """
  report = """
    example.com (parent TTL 3600s)
      from 2027-01-01T10:00:00Z until 2027-01-02T10:00:00Z (message 1)
        DS {record_of(:first)}
      from 2027-01-02T10:00:00Z until 2027-01-05T10:00:00Z (message 2)
        DS {record_of(:first)}
      from 2027-01-05T10:00:00Z (message 5)
        DS {record_of(:first)}
      ok 2027-01-09T10:00:00Z retire the old key (log line 2)
        needs DS {record_of(:first)}
        confirmed 2027-01-01T10:00:00Z (message 1), TTL over at 2027-01-01T11:00:00Z
      FLAGGED 2027-01-09T10:00:00Z retire the old key (log line 3)
        needs DS {record_of(:second)}
        no notice confirms that record

    REJECTED message 3 "DS update": its style sheet may strike out or hide some of what it lists
    REJECTED message 4 "DS update": the message is damaged: a quoted, struck-out or hidden <s> has no end tag

    2 steps checked, 1 flagged, 2 notices rejected, 0 warnings
    """
  expect_report(mails, log, 1, report)
}

test "an encoded notice is decoded, and its plain version is read ahead of its HTML"
    with scenarios {
  (first, second) = ("{record_of(:first)}", "{record_of(:second)}")
  wrapped = "Domain: example.com\nDS: {first[..42]}\n  {first[42..].lower_ascii()}\n"
  encoded = wrapped.bytes.chunks(57).map(line => codec.base64(line)).join("\n")
  versions = """
    --b
    Content-Type: text/plain; charset=iso-8859-1
    Content-Transfer-Encoding: quoted-printable

    Gr=FC=DFe
    example.com. IN DS {second[..30]}=
    {second[30..]}
    --b
    Content-Type: text/html

    <p>Domain: example.com</p><p>DS: {record_of(:twin)}</p>
    --b--
    """
  mails = [
    mail_of((1, "10:00"), encoded, "text/plain\nContent-Transfer-Encoding: base64"),
    mail_of((2, "10:00"), versions, "multipart/alternative; boundary=b").replace("\n", "\r\n"),
  ]
  log = """
    domain example.com ttl 3600
    2027-01-02T11:00:00Z example.com drop the old key needs {second} and removal of {first}
    """
  report = """
    example.com (parent TTL 3600s)
      from 2027-01-01T10:00:00Z until 2027-01-02T10:00:00Z (message 1)
        DS {first}
      from 2027-01-02T10:00:00Z (message 2)
        DS {second}
      ok 2027-01-02T11:00:00Z drop the old key (log line 2)
        needs DS {second}
        confirmed 2027-01-02T10:00:00Z (message 2), TTL over at 2027-01-02T11:00:00Z
        needs removal of DS {first}
        confirmed 2027-01-02T10:00:00Z (message 2), TTL over at 2027-01-02T11:00:00Z

    1 step checked, 0 flagged, 0 notices rejected, 0 warnings
    """
  expect_report(mails, log, 0, report)
}

test "a notice with no sound date, or an unclear listing, is rejected with its reason"
    with scenarios {
  listing = "Domain: example.com\nDS: {record_of(:first)}"
  (date, rest) = ("Date: 1 Jan 2027 10:00", "Subject: DS update\n\n{listing}\n\n")
  mails: List<Text> = [
    "{separator}{rest}",
    "{separator}{date} +0000\n{date} +0000\n{rest}",
    "{separator}{date} IST\n{rest}",
    mail_of((1, "10:00"), "{listing}\n{listing}"),
    mail_of((1, "10:00"), "{listing}\nDS: none"),
    mail_of((1, "10:00"), "{listing}\nAnd for example.net:\nDS: {record_of(:second)}"),
    mail_of((1, "10:00"), "{listing}\nWe also hold {record_of(:second)}."),
  ]
  log = """
    domain example.com ttl 3600
    2027-01-09T10:00:00Z example.com retire the old key needs {record_of(:first)}
    """
  report = """
    example.com (parent TTL 3600s)
      no notices
      FLAGGED 2027-01-09T10:00:00Z retire the old key (log line 2)
        needs DS {record_of(:first)}
        no notice confirms that record

    REJECTED message 1 "DS update": it has no Date header
    REJECTED message 2 "DS update": it has more than one Date header
    REJECTED message 3 "DS update": "1 Jan 2027 10:00 IST" isn't a date with a known time zone
    REJECTED message 4 "DS update": it has two listings for example.com
    REJECTED message 5 "DS update": it says both that example.com has DS records and that it has none
    REJECTED message 6 "DS update": a DS line follows "And for example.net:", which seems to name another domain
    REJECTED message 7 "DS update": unreadable record "We also hold {record_of(:second)}.": it isn't a DS line or a zone file's line

    1 step checked, 1 flagged, 7 notices rejected, 0 warnings
    """
  expect_report(mails, log, 1, report)
}

test "input that can't be used exits with 2, and there's no report" with scenarios {
  with_files(sound_mail(), log_needing("example.com", :first), () => {
    expect run_command("x log") == refusal("x: no such file or folder")
    expect run_command("mbox x") == refusal("x: no such file or folder")
    expect run_command("log log") == refusal("log: {mbox.FormatError {}}")
    expect run_command("mbox").exit_code == 2

    write_file("log", "\ndomain a.test\n")
    expect run_command("mbox log") == refusal("log:2: expected `domain NAME ttl SECONDS`")
  })
}

test "so does a removal that's hidden among an action's words" with scenarios {
  step = "2027-01-05T10:00:00Z example.com unsign the zone needs removal of all needs nothing"
  with_files("", "domain example.com ttl 86400\n{step}\n", () => {
    expect run_command("mbox log")
      == refusal("log:2: a step has one `needs`, so join its needs with `and`")
  })
}

test "so does a need that's copied from the report, or is in capitals" with scenarios {
  need = each(
    "needs DS {record_of(:second)}",
    "Needs {record_of(:second)}",
    "needs removal of DS {record_of(:second)}",
    "needs removal of ALL",
  )
  step = "2027-01-09T10:00:00Z example.com retire the old key {need} and needs {record_of(:first)}"
  mail = mail_of((1, "10:00"), "Domain: example.com\nDS: {record_of(:first)}")
  with_files(mail, "domain example.com ttl 3600\n{step}\n", () => {
    expect run_command("mbox log")
      == refusal("log:2: a step has one `needs`, so join its needs with `and`")
  })
}

test "a reader that goes away ends the tool with 141" with scenarios {
  with_files(sound_mail(), log_needing("example.com", :first), () => {
    process = start_command("mbox log")
    process.close_output()
    expect process.wait_for_exit(1m) == 141
  })
}
