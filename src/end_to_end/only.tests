// The option --only.
import server/scenarios { run_command }
import /src/main { expect_report, mail_of, refusal, with_files }
import /src/samples { record_of }

// example.net has a flagged step, example.org has a warning, and example.com has neither.
fn three_domain_mails() -> List<Text> {
  [
    mail_of((1, "10:00"), "Domain: example.net\nDS: {record_of(:twin)}"),
    mail_of((1, "10:00"), "Domain: example.com\nDS: {record_of(:first)}"),
    mail_of((2, "10:00"), "Domain: example.net\nDS: none"),
    mail_of((4, "10:00"), "Domain: example.com\nDS: {record_of(:second)}"),
    mail_of((3, "10:00"), "example.org. 172800 IN DS {record_of(:twin)}"),
  ]
}

const three_domain_log: Text = """
  domain example.net ttl 3600
  domain example.com ttl 86400
  domain example.org ttl 86400
  2027-01-02T10:59:59Z example.net unsign the zone needs removal of all
  2027-01-02T10:00:00Z example.com publish and sign needs nothing
  2027-01-05T10:00:00Z example.com drop the old key needs {record_of(:second)} and removal of {record_of(:first)}
  2027-01-04T10:00:00Z example.org retire the old key needs {record_of(:twin)}
  """

const example_com_section: Text = """
  example.com (parent TTL 86400s)
    from 2027-01-01T10:00:00Z until 2027-01-04T10:00:00Z (message 2)
      DS {record_of(:first)}
    from 2027-01-04T10:00:00Z (message 4)
      DS {record_of(:second)}
    unchecked 2027-01-02T10:00:00Z publish and sign (log line 5)
    ok 2027-01-05T10:00:00Z drop the old key (log line 6)
      needs DS {record_of(:second)}
      confirmed 2027-01-04T10:00:00Z (message 4), TTL over at 2027-01-05T10:00:00Z
      needs removal of DS {record_of(:first)}
      confirmed 2027-01-04T10:00:00Z (message 4), TTL over at 2027-01-05T10:00:00Z
  """

test "with --only, another domain's flagged step or warning doesn't count" with scenarios {
  report = "{example_com_section}\n\n1 step checked, 0 flagged, 0 notices rejected, 0 warnings"
  expect_report(three_domain_mails(), three_domain_log, 0, report, "--only example.com")
}

test "with --only, the chosen domain's flagged step exits with 1" with scenarios {
  report = """
    example.net (parent TTL 3600s)
      from 2027-01-01T10:00:00Z until 2027-01-02T10:00:00Z (message 1)
        DS {record_of(:twin)}
      from 2027-01-02T10:00:00Z (message 3)
        no DS records
      FLAGGED 2027-01-02T10:59:59Z unsign the zone (log line 4)
        needs removal of all DS records
        confirmed 2027-01-02T10:00:00Z (message 3), TTL over at 2027-01-02T11:00:00Z
        taken 1s too early

    1 step checked, 1 flagged, 0 notices rejected, 0 warnings
    """
  expect_report(three_domain_mails(), three_domain_log, 1, report, "--only example.net")
}

test "chosen domains come in the log's order, once each, however they're spelled" with scenarios {
  report = """
    {example_com_section}

    example.org (parent TTL 86400s)
      WARNING: message 5 gives a longer TTL, of 172800s
      from 2027-01-03T10:00:00Z (message 5)
        DS {record_of(:twin)}
      ok 2027-01-04T10:00:00Z retire the old key (log line 7)
        needs DS {record_of(:twin)}
        confirmed 2027-01-03T10:00:00Z (message 5), TTL over at 2027-01-04T10:00:00Z

    2 steps checked, 0 flagged, 0 notices rejected, 1 warning
    """
  options = "--only Example.ORG. --only example.com --only example.org"
  expect_report(three_domain_mails(), three_domain_log, 1, report, options)
}

test "a chosen domain doesn't take in its subdomains" with scenarios {
  mail = mail_of((1, "10:00"), "Domain: shop.example.com\nDS: {record_of(:first)}")
  log = """
    domain example.com ttl 86400
    domain shop.example.com ttl 3600
    2027-01-01T10:00:00Z shop.example.com retire the old key needs {record_of(:first)}
    """
  report = """
    example.com (parent TTL 86400s)
      no notices

    0 steps checked, 0 flagged, 0 notices rejected, 0 warnings
    """
  expect_report([mail], log, 0, report, "--only example.com")
}

test "a notice still counts if it also names a domain that's left out" with scenarios {
  mails = [
    mail_of((1, "10:00"), "Domain: example.com\nDS: {record_of(:first)}"),
    mail_of(
      (4, "10:00"),
      "Domain: example.net\nDS: {record_of(:twin)}\nDomain: example.com\nDS: {record_of(:second)}",
    ),
  ]
  log = """
    domain example.net ttl 3600
    domain example.com ttl 86400
    domain example.org ttl 86400
    2027-01-05T09:59:59Z example.com drop the old key needs {record_of(:second)} and removal of {record_of(:first)}
    2027-01-04T10:00:00Z example.net retire the old key needs {record_of(:twin)}
    """
  report = """
    example.com (parent TTL 86400s)
      from 2027-01-01T10:00:00Z until 2027-01-04T10:00:00Z (message 1)
        DS {record_of(:first)}
      from 2027-01-04T10:00:00Z (message 2)
        DS {record_of(:second)}
      FLAGGED 2027-01-05T09:59:59Z drop the old key (log line 4)
        needs DS {record_of(:second)}
        confirmed 2027-01-04T10:00:00Z (message 2), TTL over at 2027-01-05T10:00:00Z
        taken 1s too early
        needs removal of DS {record_of(:first)}
        confirmed 2027-01-04T10:00:00Z (message 2), TTL over at 2027-01-05T10:00:00Z
        taken 1s too early

    1 step checked, 1 flagged, 0 notices rejected, 0 warnings
    """
  expect_report(mails, log, 1, report, "--only example.com")
}

test "--only hides no rejected notice, whichever domain it names" with scenarios {
  mails = three_domain_mails() + [
    mail_of((5, "09:00"), "Domain: exmaple.com\nDS: {record_of(:first)}"),
    mail_of((5, "09:00"), "Requested:\nDomain: example.net\nDS: {record_of(:first)}"),
    mail_of((5, "09:00"), "We have put your old record back."),
  ]
  report = """
    {example_com_section}

    REJECTED message 6 "DS update": unknown domain exmaple.com
    REJECTED message 7 "DS update": a record follows "Requested:", so the parent may not hold it
    REJECTED message 8 "DS update": it lists no domain's DS records

    1 step checked, 0 flagged, 3 notices rejected, 0 warnings
    """
  expect_report(mails, three_domain_log, 1, report, "--only example.com")
}

test "a chosen name that isn't in the log exits with 2" with scenarios {
  name = each("exmaple.net", "Shop.Example.COM.", "com", "-x")
  with_files(three_domain_mails().join(""), three_domain_log, () => {
    expect run_command("--only example.com --only {name} mbox log")
      == refusal("--only \"{name}\": log has no `domain` line for it")
  })
}

test "a chosen name that isn't valid exits with 2" with scenarios {
  name = each("", ".", "example.com..", "example.com,example.net", "bücher.test", "a".repeat(300))
  with_files(three_domain_mails().join(""), three_domain_log, () => {
    expect run_command("--only '{name}' mbox log")
      == refusal("--only \"{name}\": the domain's name isn't valid")
  })
}

test "a bad line of a domain that's left out exits with 2" with scenarios {
  log = "{three_domain_log}\n2027-01-06T10:00:00Z example.net sign again\n"
  with_files(three_domain_mails().join(""), log, () => {
    expect run_command("--only example.com mbox log")
      == refusal("log:8: expected `TIME DOMAIN ACTION needs RECORD`, or `needs nothing`")
  })
}
