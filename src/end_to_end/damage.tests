// Messages that ran together, and mailboxes that are cut short.
import server/scenarios { run_command }
import /src/mail_writer { separator }
import /src/main { expect_report, folder_data, log_needing, mail_of, sound_mail, with_files }
import /src/samples { record_of }

const run_in_reason = "the message is damaged: another message has run into it"
const cut_reason = "the message is damaged: the file ends in the middle of it"

test "a notice that ran into the one before doesn't take its date" with scenarios {
  earlier = mail_of((1, "10:00"), "example.com. IN DS {record_of(:second)}").trim_end() + "\n"
  later = "Date: 6 Jan 2027 09:30 +0000\n\nexample.com. IN DS {record_of(:first)}\n"
  joint = each("Regards{separator}", "\nFrom root\n")
  with_files(earlier + joint + later, log_needing("example.com", :first), () => {
    outcome = run_command("mbox log")
    expect outcome.exit_code == 1
      and outcome.stdout.contains("\nREJECTED message 1 \"DS update\": {run_in_reason}\n")
  })
}

test "a notice that's appended with no separator, or an odd one, is neither misdated nor lost"
    with scenarios {
  joint = each("", "From r@r.example Sat Jan  9 2027\n", "From Acme Registrar <r@r.example>\n")
  appended = "{joint}Date: Sat, 09 Jan 2027 10:00:00 +0000\nSubject: DS update\n\n"
  parts = "--b\n\nDomain: example.net\nDS: {record_of(:twin)}\n--b--"
  mails: List<Text> = [
    mail_of((1, "10:00"), "example.com. IN DS {record_of(:first)}"),
    "{appended}example.com. IN DS {record_of(:second)}\n\n",
    mail_of((1, "10:00"), parts, "multipart/mixed; boundary=b"),
    "{appended}Domain: example.net\nDS: none\n\n",
  ]
  log = """
    domain example.com ttl 3600
    domain example.net ttl 3600
    2027-01-09T10:00:00Z example.com retire the old key needs {record_of(:second)}
    2027-01-09T10:00:00Z example.net retire the old key needs {record_of(:twin)}
    """
  report = """
    example.com (parent TTL 3600s)
      no notices
      FLAGGED 2027-01-09T10:00:00Z retire the old key (log line 3)
        needs DS {record_of(:second)}
        no notice confirms that record

    example.net (parent TTL 3600s)
      no notices
      FLAGGED 2027-01-09T10:00:00Z retire the old key (log line 4)
        needs DS {record_of(:twin)}
        no notice confirms that record

    REJECTED message 1 "DS update": {run_in_reason}
    REJECTED message 2 "DS update": {run_in_reason}

    2 steps checked, 2 flagged, 2 notices rejected, 0 warnings
    """
  expect_report(mails, log, 1, report)
}

test "a notice that's appended to a folder's own data isn't lost" with scenarios {
  appended = "Date: 1 Jan 2027 09:30 +0000\nSubject: DS\n\nDomain: example.com\nDS: none\n\n"
  with_files(folder_data + appended + sound_mail(), log_needing("example.com", :first), () => {
    outcome = run_command("mbox log")
    expect outcome.exit_code == 1 and outcome.stdout.contains(": {run_in_reason}\n")
  })
}

test "a separator and a Date header show that a message was run into, even in a quotation"
    with scenarios {
  line = "example.com. IN DS {record_of(:first)}"
  appended =
    "From root\nDate: Sat, 09 Jan 2027 10:00:00 +0000\n\nexample.com. IN DS {record_of(:second)}"
  mails = [
    copy folder_data,
    mail_of((1, "10:00"), "Domain: example.com\nDS: {record_of(:first)}"),
    mail_of((2, "10:00"), "{line}\n\n{appended}"),
    mail_of((3, "10:00"), "{line}\n\n-----Original Message-----\n{appended}"),
  ]
  log = """
    domain example.com ttl 3600
    2027-01-09T10:00:00Z example.com retire the old key needs {record_of(:first)}
    2027-01-09T10:00:00Z example.com retire the old key needs {record_of(:second)}
    """
  report = """
    example.com (parent TTL 3600s)
      from 2027-01-01T10:00:00Z (message 1)
        DS {record_of(:first)}
      ok 2027-01-09T10:00:00Z retire the old key (log line 2)
        needs DS {record_of(:first)}
        confirmed 2027-01-01T10:00:00Z (message 1), TTL over at 2027-01-01T11:00:00Z
      FLAGGED 2027-01-09T10:00:00Z retire the old key (log line 3)
        needs DS {record_of(:second)}
        no notice confirms that record

    REJECTED message 2 "DS update": {run_in_reason}
    REJECTED message 3 "DS update": {run_in_reason}

    2 steps checked, 1 flagged, 2 notices rejected, 0 warnings
    """
  expect_report(mails, log, 1, report)
}

test "a sound notice may give a date, quote a message or have one attached" with scenarios {
  request = "Date: Fri, 01 Jan 2027 10:00:00 +0000\nSubject: DS update\n\nPlease add the record."
  first = "Date: 1 January 2027\nDomain: example.com\nDS: {record_of(:first)}\n> TTL: 172800\n\n"
    + "-----Original Message-----\n{request}"
  second = "--b\n\nDomain: example.com\nDS: {record_of(:first)}\nDS: {record_of(:second)}\n--b\n"
    + "Content-Type: message/rfc822\nContent-Disposition: attachment\n\n{request}\n--b--"
  third = "<p><b>Requested by:</b> Ann</p><p>Domain: example.com</p><p>DS: {record_of(:second)}</p>"
  mails = [
    mail_of((1, "10:00"), first),
    mail_of((2, "10:00"), second, "multipart/mixed; boundary=b"),
    mail_of((3, "10:00"), third, "text/html"),
  ]
  log = """
    domain example.com ttl 3600
    2027-01-04T10:00:00Z example.com drop the key that needs DS review needs {record_of(:second)} and removal of {record_of(:first)}
    """
  report = """
    example.com (parent TTL 3600s)
      from 2027-01-01T10:00:00Z until 2027-01-02T10:00:00Z (message 1)
        DS {record_of(:first)}
      from 2027-01-02T10:00:00Z until 2027-01-03T10:00:00Z (message 2)
        DS {record_of(:first)}
        DS {record_of(:second)}
      from 2027-01-03T10:00:00Z (message 3)
        DS {record_of(:second)}
      ok 2027-01-04T10:00:00Z drop the key that needs DS review (log line 2)
        needs DS {record_of(:second)}
        confirmed 2027-01-02T10:00:00Z (message 2), TTL over at 2027-01-02T11:00:00Z
        needs removal of DS {record_of(:first)}
        confirmed 2027-01-03T10:00:00Z (message 3), TTL over at 2027-01-03T11:00:00Z

    1 step checked, 0 flagged, 0 notices rejected, 0 warnings
    """
  expect_report(mails, log, 0, report)
}

test "a mailbox that's cut short passes no removal" with scenarios {
  (field, rest) = each(("", "example.com. 3600 IN D"), ("Content-Length: 199\n", ""))
  mails: List<Text> = [
    mail_of((1, "10:00"), "Domain: example.com\nDS: {record_of(:first)}"),
    "{separator}Date: 2 Jan 2027 10:00 +0000\nSubject: DS update\n{field}\n",
    "example.com. 3600 IN DS {record_of(:second)}\n{rest}",
  ]
  log = """
    domain example.com ttl 3600
    2027-01-09T10:00:00Z example.com drop the old key needs removal of {record_of(:first)}
    """
  report = """
    example.com (parent TTL 3600s)
      from 2027-01-01T10:00:00Z (message 1)
        DS {record_of(:first)}
      FLAGGED 2027-01-09T10:00:00Z drop the old key (log line 2)
        needs removal of DS {record_of(:first)}
        not removed as of 2027-01-01T10:00:00Z (message 1)

    REJECTED message 2 "DS update": {cut_reason}

    1 step checked, 1 flagged, 1 notice rejected, 0 warnings
    """
  expect_report(mails, log, 1, report)
}

test "a folder's own data isn't skipped if the file ends in it" with scenarios {
  with_files(folder_data.trim_end(), "", () => {
    outcome = run_command("mbox log")
    expect outcome.exit_code == 1 and outcome.stdout.contains(": {cut_reason}\n")
  })
}
