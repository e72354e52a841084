// Steps that need a record, or all records, to be gone.
import server/scenarios
import /src/main { expect_report, mail_of }
import /src/samples { record_of }

test "a rollover and an unsigning that waited for their removals" with scenarios {
  mails = [
    mail_of((1, "10:00"), "Domain: example.com\nDS: {record_of(:first)}"),
    mail_of((4, "10:00"), "Domain: example.com\nDS: {record_of(:second)}"),
    mail_of((5, "09:00"), "Domain: example.com\nDS: {record_of(:second)}"),
    mail_of((10, "10:00"), "All DS records were removed:\nDomain: example.com\nDS: none"),
  ]
  log = """
    domain example.com ttl 86400
    2027-01-02T10:00:00Z example.com publish and sign needs nothing
    2027-01-05T10:00:00Z example.com drop the old key needs {record_of(:second)} and removal of {record_of(:first)}
    2027-01-11T10:00:00Z example.com unsign the zone needs removal of all
    """
  report = """
    example.com (parent TTL 86400s)
      from 2027-01-01T10:00:00Z until 2027-01-04T10:00:00Z (message 1)
        DS {record_of(:first)}
      from 2027-01-04T10:00:00Z until 2027-01-05T09:00:00Z (message 2)
        DS {record_of(:second)}
      from 2027-01-05T09:00:00Z until 2027-01-10T10:00:00Z (message 3)
        DS {record_of(:second)}
      from 2027-01-10T10:00:00Z (message 4)
        no DS records
      unchecked 2027-01-02T10:00:00Z publish and sign (log line 2)
      ok 2027-01-05T10:00:00Z drop the old key (log line 3)
        needs DS {record_of(:second)}
        confirmed 2027-01-04T10:00:00Z (message 2), TTL over at 2027-01-05T10:00:00Z
        needs removal of DS {record_of(:first)}
        confirmed 2027-01-04T10:00:00Z (message 2), TTL over at 2027-01-05T10:00:00Z
      ok 2027-01-11T10:00:00Z unsign the zone (log line 4)
        needs removal of all DS records
        confirmed 2027-01-10T10:00:00Z (message 4), TTL over at 2027-01-11T10:00:00Z

    2 steps checked, 0 flagged, 0 notices rejected, 0 warnings
    """
  expect_report(mails, log, 0, report)
}

test "a step is flagged once, however many of its needs aren't met" with scenarios {
  mails = [
    mail_of((6, "10:00"), "Domain: example.com\nDS: {record_of(:second)}"),
    mail_of((1, "10:00"), "Domain: example.com\nDS: {record_of(:first)}"),
    mail_of((3, "10:00"), "Domain: example.com\nDS: {record_of(:first)}\nDS: {record_of(:second)}"),
  ]
  log = """
    domain example.com ttl 86400
    2027-01-02T10:00:00Z example.com drop the old key needs {record_of(:second)} and removal of {record_of(:first)}
    2027-01-07T09:59:59Z example.com drop the old key needs {record_of(:second)} and removal of {record_of(:first)}
    2027-01-08T10:00:00Z example.com drop the old key needs {record_of(:twin)} and {record_of(:second)} and removal of {record_of(:first)}
    """
  report = """
    example.com (parent TTL 86400s)
      from 2027-01-01T10:00:00Z until 2027-01-03T10:00:00Z (message 2)
        DS {record_of(:first)}
      from 2027-01-03T10:00:00Z until 2027-01-06T10:00:00Z (message 3)
        DS {record_of(:first)}
        DS {record_of(:second)}
      from 2027-01-06T10:00:00Z (message 1)
        DS {record_of(:second)}
      FLAGGED 2027-01-02T10:00:00Z drop the old key (log line 2)
        needs DS {record_of(:second)}
        confirmed 2027-01-03T10:00:00Z (message 3), TTL over at 2027-01-04T10:00:00Z
        taken 2d too early
        needs removal of DS {record_of(:first)}
        confirmed 2027-01-06T10:00:00Z (message 1), TTL over at 2027-01-07T10:00:00Z
        taken 5d too early
      FLAGGED 2027-01-07T09:59:59Z drop the old key (log line 3)
        needs DS {record_of(:second)}
        confirmed 2027-01-03T10:00:00Z (message 3), TTL over at 2027-01-04T10:00:00Z
        needs removal of DS {record_of(:first)}
        confirmed 2027-01-06T10:00:00Z (message 1), TTL over at 2027-01-07T10:00:00Z
        taken 1s too early
      FLAGGED 2027-01-08T10:00:00Z drop the old key (log line 4)
        needs DS {record_of(:twin)}
        no notice confirms that record
        needs DS {record_of(:second)}
        confirmed 2027-01-03T10:00:00Z (message 3), TTL over at 2027-01-04T10:00:00Z
        needs removal of DS {record_of(:first)}
        confirmed 2027-01-06T10:00:00Z (message 1), TTL over at 2027-01-07T10:00:00Z

    3 steps checked, 3 flagged, 0 notices rejected, 0 warnings
    """
  expect_report(mails, log, 1, report)
}

test "a removal doesn't count once the record is back" with scenarios {
  mails = [
    mail_of((1, "10:00"), "Domain: example.com\nDS: {record_of(:first)}\nDS: {record_of(:second)}"),
    mail_of((2, "10:00"), "Domain: example.com\nDS: {record_of(:second)}"),
    mail_of((5, "10:00"), "Domain: example.com\nDS: {record_of(:first)}\nDS: {record_of(:second)}"),
    mail_of((8, "10:00"), "Domain: example.com\nDS: {record_of(:second)}"),
    mail_of(
      (12, "10:00"),
      "Domain: example.com\nDS: {record_of(:first)}\nDS: {record_of(:second)}",
    ),
    mail_of((13, "10:00"), "Domain: example.com\nDS: {record_of(:first)}"),
  ]
  log = """
    domain example.com ttl 86400
    2027-01-04T10:00:00Z example.com drop the old key needs removal of {record_of(:first)}
    2027-01-05T10:00:00Z example.com drop the old key needs removal of {record_of(:first)}
    2027-01-08T10:00:00Z example.com drop the old key needs removal of {record_of(:first)}
    2027-01-12T10:00:00Z example.com drop the old key needs removal of {record_of(:first)}
    """
  report = """
    example.com (parent TTL 86400s)
      from 2027-01-01T10:00:00Z until 2027-01-02T10:00:00Z (message 1)
        DS {record_of(:first)}
        DS {record_of(:second)}
      from 2027-01-02T10:00:00Z until 2027-01-05T10:00:00Z (message 2)
        DS {record_of(:second)}
      from 2027-01-05T10:00:00Z until 2027-01-08T10:00:00Z (message 3)
        DS {record_of(:first)}
        DS {record_of(:second)}
      from 2027-01-08T10:00:00Z until 2027-01-12T10:00:00Z (message 4)
        DS {record_of(:second)}
      from 2027-01-12T10:00:00Z until 2027-01-13T10:00:00Z (message 5)
        DS {record_of(:first)}
        DS {record_of(:second)}
      from 2027-01-13T10:00:00Z (message 6)
        DS {record_of(:first)}
      ok 2027-01-04T10:00:00Z drop the old key (log line 2)
        needs removal of DS {record_of(:first)}
        confirmed 2027-01-02T10:00:00Z (message 2), TTL over at 2027-01-03T10:00:00Z
      FLAGGED 2027-01-05T10:00:00Z drop the old key (log line 3)
        needs removal of DS {record_of(:first)}
        confirmed 2027-01-08T10:00:00Z (message 4), TTL over at 2027-01-09T10:00:00Z
        taken 4d too early
      FLAGGED 2027-01-08T10:00:00Z drop the old key (log line 4)
        needs removal of DS {record_of(:first)}
        confirmed 2027-01-08T10:00:00Z (message 4), TTL over at 2027-01-09T10:00:00Z
        taken 1d too early
      FLAGGED 2027-01-12T10:00:00Z drop the old key (log line 5)
        needs removal of DS {record_of(:first)}
        not removed as of 2027-01-13T10:00:00Z (message 6)

    4 steps checked, 3 flagged, 0 notices rejected, 0 warnings
    """
  expect_report(mails, log, 1, report)
}

test "a removal with no match says why" with scenarios {
  var mistyped = record_of(:second)
  mistyped.digest[31] += 1

  mails = [
    mail_of((1, "10:00"), "Domain: example.com\nDS: {record_of(:second)}"),
    mail_of((1, "10:00"), "Domain: example.net\nDS: none"),
    mail_of((2, "10:00"), "Domain: example.net\nDS: none"),
  ]
  log = """
    domain example.com ttl 86400
    domain example.net ttl 86400
    domain example.org ttl 86400
    2027-01-06T10:00:00Z example.com drop the old key needs removal of {mistyped}
    2027-01-06T10:00:00Z example.com unsign the zone needs removal of all
    2027-01-02T10:00:00Z example.net unsign the zone needs removal of all
    2027-01-06T10:00:00Z example.net drop the old key needs removal of {record_of(:second)}
    2027-01-06T10:00:00Z example.org unsign the zone needs removal of all and removal of {record_of(:second)}
    """
  report = """
    example.com (parent TTL 86400s)
      from 2027-01-01T10:00:00Z (message 1)
        DS {record_of(:second)}
      FLAGGED 2027-01-06T10:00:00Z drop the old key (log line 4)
        needs removal of DS {mistyped}
        no notice lists that record
      FLAGGED 2027-01-06T10:00:00Z unsign the zone (log line 5)
        needs removal of all DS records
        not removed as of 2027-01-01T10:00:00Z (message 1)

    example.net (parent TTL 86400s)
      from 2027-01-01T10:00:00Z until 2027-01-02T10:00:00Z (message 2)
        no DS records
      from 2027-01-02T10:00:00Z (message 3)
        no DS records
      ok 2027-01-02T10:00:00Z unsign the zone (log line 6)
        needs removal of all DS records
        confirmed 2027-01-01T10:00:00Z (message 2), TTL over at 2027-01-02T10:00:00Z
      FLAGGED 2027-01-06T10:00:00Z drop the old key (log line 7)
        needs removal of DS {record_of(:second)}
        no notice lists that record

    example.org (parent TTL 86400s)
      no notices
      FLAGGED 2027-01-06T10:00:00Z unsign the zone (log line 8)
        needs removal of all DS records
        no notice lists that domain
        needs removal of DS {record_of(:second)}
        no notice lists that record

    5 steps checked, 4 flagged, 0 notices rejected, 0 warnings
    """
  expect_report(mails, log, 1, report)
}

test "a record isn't removed while any notice of a date lists it" with scenarios {
  mails = [
    mail_of((1, "10:00"), "Domain: example.com\nDS: {record_of(:first)}"),
    mail_of((2, "10:00"), "Domain: example.com\nDS: {record_of(:second)}"),
    mail_of((2, "10:00"), "Domain: example.com\nDS: {record_of(:first)}\nDS: {record_of(:second)}"),
    mail_of((5, "10:00"), "Domain: example.com\nDS: {record_of(:second)}"),
    mail_of((8, "10:00"), "Domain: example.com\nDS: none"),
    mail_of((8, "10:00"), "Domain: example.com\nDS: {record_of(:second)}"),
  ]
  log = """
    domain example.com ttl 86400
    2027-01-04T10:00:00Z example.com drop the old key needs {record_of(:second)} and removal of {record_of(:first)}
    2027-01-10T10:00:00Z example.com unsign the zone needs removal of all
    2027-01-10T10:00:00Z example.com drop the old key needs removal of {record_of(:first)}
    """
  report = """
    example.com (parent TTL 86400s)
      from 2027-01-01T10:00:00Z until 2027-01-02T10:00:00Z (message 1)
        DS {record_of(:first)}
      from 2027-01-02T10:00:00Z until 2027-01-05T10:00:00Z (messages 2, 3)
        DS {record_of(:second)}
        WARNING: these notices disagree, so only the records in all of them count
      from 2027-01-05T10:00:00Z until 2027-01-08T10:00:00Z (message 4)
        DS {record_of(:second)}
      from 2027-01-08T10:00:00Z (messages 5, 6)
        no DS records
        WARNING: these notices disagree, so only the records in all of them count
      FLAGGED 2027-01-04T10:00:00Z drop the old key (log line 2)
        needs DS {record_of(:second)}
        confirmed 2027-01-02T10:00:00Z (messages 2, 3), TTL over at 2027-01-03T10:00:00Z
        needs removal of DS {record_of(:first)}
        confirmed 2027-01-05T10:00:00Z (message 4), TTL over at 2027-01-06T10:00:00Z
        taken 2d too early
      FLAGGED 2027-01-10T10:00:00Z unsign the zone (log line 3)
        needs removal of all DS records
        not removed as of 2027-01-08T10:00:00Z (messages 5, 6)
      ok 2027-01-10T10:00:00Z drop the old key (log line 4)
        needs removal of DS {record_of(:first)}
        confirmed 2027-01-05T10:00:00Z (message 4), TTL over at 2027-01-06T10:00:00Z

    3 steps checked, 2 flagged, 0 notices rejected, 2 warnings
    """
  expect_report(mails, log, 1, report)
}
