// Headings that reject a notice, or make it partial.
import server/scenarios
import /src/main { expect_report, log_needing, mail_of }
import /src/samples { record_of }

test "a removed record isn't held" with scenarios {
  heading = each("The following DS record was removed:", "Previous records:")
  mail = mail_of((4, "10:00"), "{heading}\n\nDomain: example.com\nDS: {record_of(:second)}")
  report = """
    example.com (parent TTL 86400s)
      no notices
      FLAGGED 2027-01-06T10:00:00Z retire the old key (log line 2)
        needs DS {record_of(:second)}
        no notice confirms that record

    REJECTED message 1 "DS update": a record follows "{heading}", so the parent may not hold it

    1 step checked, 1 flagged, 1 notice rejected, 0 warnings
    """
  expect_report([mail], log_needing("example.com", :second), 1, report)
}

test "the wait starts at the confirmation, and not at the request" with scenarios {
  line = "example.com. 86400 IN DS {record_of(:second)}"
  request = mail_of((4, "10:00"), "Dear customer,\n\n  Requested:  \n{line}")
  confirmation = mail_of((6, "09:00"), "The parent now holds:\n{line}")
  report = """
    example.com (parent TTL 86400s)
      from 2027-01-06T09:00:00Z (message 2)
        DS {record_of(:second)}
      FLAGGED 2027-01-06T10:00:00Z retire the old key (log line 2)
        needs DS {record_of(:second)}
        confirmed 2027-01-06T09:00:00Z (message 2), TTL over at 2027-01-07T09:00:00Z
        taken 23h too early

    REJECTED message 1 "DS update": a record follows "Requested:", so the parent may not hold it

    1 step checked, 1 flagged, 1 notice rejected, 0 warnings
    """
  expect_report([request, confirmation], log_needing("example.com", :second), 1, report)
}

test "a notice that's rejected for a heading confirms none of the records above it" with scenarios {
  page = "<p>Domain: example.net</p><p>DS: {record_of(:twin)}</p><p>Domain: example.com</p>"
    + "<h3>Records (OLD):</h3><p>DS: {record_of(:first)}</p>"
    + "<h3>Pending:</h3><p>DS: {record_of(:second)}</p>"
  mails = [
    mail_of((1, "10:00"), "Domain: example.com\nDS: {record_of(:first)}"),
    mail_of((4, "10:00"), page, "text/html"),
  ]
  log = log_needing("example.com", :second) + log_needing("example.net", :twin)
  report = """
    example.com (parent TTL 86400s)
      from 2027-01-01T10:00:00Z (message 1)
        DS {record_of(:first)}
      FLAGGED 2027-01-06T10:00:00Z retire the old key (log line 2)
        needs DS {record_of(:second)}
        no notice confirms that record

    example.net (parent TTL 86400s)
      no notices
      FLAGGED 2027-01-06T10:00:00Z retire the old key (log line 4)
        needs DS {record_of(:twin)}
        no notice confirms that record

    REJECTED message 2 "DS update": a record follows "Records (OLD):", so the parent may not hold it

    2 steps checked, 2 flagged, 1 notice rejected, 0 warnings
    """
  expect_report(mails, log, 1, report)
}

test "a heading's words do no harm in prose, below the records or above DS: none" with scenarios {
  body = """
    The old record was removed.
    > Requested:
    The records for old-town.example are now:
    Domain: old-town.example
    DS: {record_of(:second)}

    If this change failed:
    call us.
    """
  mails = [
    mail_of((2, "10:00"), body),
    mail_of((3, "10:00"), "All DS records were removed:\nDomain: example.com\nDS: none"),
  ]
  log = log_needing("old-town.example", :second) + "domain example.com ttl 86400\n"
  report = """
    old-town.example (parent TTL 86400s)
      from 2027-01-02T10:00:00Z (message 1)
        DS {record_of(:second)}
      ok 2027-01-06T10:00:00Z retire the old key (log line 2)
        needs DS {record_of(:second)}
        confirmed 2027-01-02T10:00:00Z (message 1), TTL over at 2027-01-03T10:00:00Z

    example.com (parent TTL 86400s)
      from 2027-01-03T10:00:00Z (message 2)
        no DS records

    1 step checked, 0 flagged, 0 notices rejected, 0 warnings
    """
  expect_report(mails, log, 0, report)
}

test "a request for DS: none doesn't start the wait" with scenarios {
  mails = [
    mail_of((1, "10:00"), "Domain: example.com\nDS: {record_of(:first)}"),
    mail_of((2, "10:00"), "Old records removed:\n  Requested:  \nDomain: example.com\nDS: none"),
    mail_of(
      (3, "10:00"),
      "<p>Domain: example.com</p><h3>This change is PENDING:</h3><p>DS: none</p>",
      "text/html",
    ),
    mail_of(
      (6, "10:00"),
      "The old records were deleted:\nDomain: example.com\nDS: none\n\n"
        + "If this change failed:\ncall us.",
    ),
  ]
  log = """
    domain example.com ttl 86400
    2027-01-05T10:00:00Z example.com unsign the zone needs removal of all
    """
  report = """
    example.com (parent TTL 86400s)
      from 2027-01-01T10:00:00Z until 2027-01-06T10:00:00Z (message 1)
        DS {record_of(:first)}
      from 2027-01-06T10:00:00Z (message 4)
        no DS records
      FLAGGED 2027-01-05T10:00:00Z unsign the zone (log line 2)
        needs removal of all DS records
        confirmed 2027-01-06T10:00:00Z (message 4), TTL over at 2027-01-07T10:00:00Z
        taken 2d too early

    REJECTED message 2 "DS update": "DS: none" follows "Requested:", so the parent may still hold records
    REJECTED message 3 "DS update": "DS: none" follows "This change is PENDING:", so the parent may still hold records

    1 step checked, 1 flagged, 2 notices rejected, 0 warnings
    """
  expect_report(mails, log, 1, report)
}

test "a record isn't held below a heading that only a style makes" with scenarios {
  listing = "<p>Domain: example.com</p><p>DS: {record_of(:first)}</p>"
  cells = `<td style="display:block">Pending:</td><td style="display:block">Ref 5</td>`
  pages: List<Text> = [
    `<p><span style="margin-right:6px">Removed</span>DS records:</p>`,
    "<table><tr>{cells}</tr></table>",
    `<div>This was <div style="display:inline">removed</div> today:</div>`,
  ]
  log = "domain example.com ttl 3600\n2027-01-09T10:00:00Z example.com retire needs {record_of(:first)}\n"
  report = """
    example.com (parent TTL 3600s)
      no notices
      FLAGGED 2027-01-09T10:00:00Z retire (log line 2)
        needs DS {record_of(:first)}
        no notice confirms that record

    REJECTED message 1 "DS update": a record follows "Removed DS records:", so the parent may not hold it
    REJECTED message 2 "DS update": a record follows "Pending:", so the parent may not hold it
    REJECTED message 3 "DS update": a record follows "This was removed today:", so the parent may not hold it

    1 step checked, 1 flagged, 3 notices rejected, 0 warnings
    """
  expect_report(
    pages.map(page => mail_of((1, "10:00"), page + listing, "text/html")),
    log,
    1,
    report,
  )
}

test "a heading isn't above its own line's record, and counts even if a style sheet hides it"
    with scenarios {
  line = "DS: {record_of(:first)} ; and pending:"
  (named, below) = ("<p>Domain: example.com</p>", "<p>DS: {record_of(:second)}</p>")
  headings =
    "<style>.x\{display:none}</style><p class=x>Added:</p><blockquote>Removed:</blockquote>"
  mails = [
    mail_of((1, "10:00"), "Domain: example.com\n{line}"),
    mail_of((2, "10:00"), "{named}<p>{line}</p>", "text/html"),
    mail_of((3, "10:00"), "{named}<p>{line}</p>{below}", "text/html"),
    mail_of((4, "10:00"), "{headings}{named}{below}", "text/html"),
  ]
  log = """
    domain example.com ttl 3600
    2027-01-09T10:00:00Z example.com drop the old key needs {record_of(:second)} and removal of {record_of(:first)}
    """
  report = """
    example.com (parent TTL 3600s)
      from 2027-01-01T10:00:00Z until 2027-01-02T10:00:00Z (message 1)
        DS {record_of(:first)}
      from 2027-01-02T10:00:00Z until 2027-01-04T10:00:00Z (message 2)
        DS {record_of(:first)}
      from 2027-01-04T10:00:00Z (message 4)
        DS {record_of(:second)}
      FLAGGED 2027-01-09T10:00:00Z drop the old key (log line 2)
        needs DS {record_of(:second)}
        confirmed 2027-01-04T10:00:00Z (message 4), TTL over at 2027-01-04T11:00:00Z
        needs removal of DS {record_of(:first)}
        not removed as of 2027-01-04T10:00:00Z (message 4)

    REJECTED message 3 "DS update": a record follows "{line}", so the parent may not hold it

    1 step checked, 1 flagged, 1 notice rejected, 0 warnings
    """
  expect_report(mails, log, 1, report)
}

test "a notice of what was added removes nothing" with scenarios {
  mails = [
    mail_of(
      (1, "10:00"),
      "Domain: example.com\nDS: {record_of(:first)}\nDomain: example.net\nDS: {record_of(:first)}",
    ),
    mail_of(
      (2, "10:00"),
      "Domain: example.net\nDS: {record_of(:second)}\n\nThe following DS record was added:\n"
        + "Domain: example.com\nDS: {record_of(:second)}",
    ),
    mail_of(
      (3, "10:00"),
      "<h3>Records (ADDED):</h3><p>example.com. IN DS {record_of(:second)}</p>"
        + "<p>example.com. IN DS {record_of(:twin)}</p>",
      "text/html",
    ),
    mail_of(
      (7, "10:00"),
      "A record was added.\nThe parent now holds:\nDomain: example.com\nDS: {record_of(:second)}\n"
        + "DS: {record_of(:twin)}",
    ),
    mail_of((9, "10:00"), "Added:\nDomain: example.net\nDS: {record_of(:twin)}"),
  ]
  log = """
    domain example.com ttl 86400
    domain example.net ttl 86400
    2027-01-05T10:00:00Z example.com drop the old key needs {record_of(:second)} and removal of {record_of(:first)}
    2027-01-11T10:00:00Z example.net drop the old key needs removal of {record_of(:first)}
    2027-01-11T10:00:00Z example.net drop the old key needs removal of {record_of(:second)}
    """
  report = """
    example.com (parent TTL 86400s)
      from 2027-01-01T10:00:00Z until 2027-01-02T10:00:00Z (message 1)
        DS {record_of(:first)}
      from 2027-01-02T10:00:00Z until 2027-01-03T10:00:00Z (message 2)
        DS {record_of(:second)}
      from 2027-01-03T10:00:00Z until 2027-01-07T10:00:00Z (message 3)
        DS {record_of(:second)}
        DS {record_of(:twin)}
      from 2027-01-07T10:00:00Z (message 4)
        DS {record_of(:second)}
        DS {record_of(:twin)}
      FLAGGED 2027-01-05T10:00:00Z drop the old key (log line 3)
        needs DS {record_of(:second)}
        confirmed 2027-01-02T10:00:00Z (message 2), TTL over at 2027-01-03T10:00:00Z
        needs removal of DS {record_of(:first)}
        confirmed 2027-01-07T10:00:00Z (message 4), TTL over at 2027-01-08T10:00:00Z
        taken 3d too early

    example.net (parent TTL 86400s)
      from 2027-01-01T10:00:00Z until 2027-01-02T10:00:00Z (message 1)
        DS {record_of(:first)}
      from 2027-01-02T10:00:00Z until 2027-01-09T10:00:00Z (message 2)
        DS {record_of(:second)}
      from 2027-01-09T10:00:00Z (message 5)
        DS {record_of(:twin)}
      ok 2027-01-11T10:00:00Z drop the old key (log line 4)
        needs removal of DS {record_of(:first)}
        confirmed 2027-01-02T10:00:00Z (message 2), TTL over at 2027-01-03T10:00:00Z
      FLAGGED 2027-01-11T10:00:00Z drop the old key (log line 5)
        needs removal of DS {record_of(:second)}
        not removed as of 2027-01-09T10:00:00Z (message 5)

    3 steps checked, 2 flagged, 0 notices rejected, 0 warnings
    """
  expect_report(mails, log, 1, report)
}

test "a notice removes nothing if it says added in a heading that only a style makes"
    with scenarios {
  heading = `<div style="display:flex;gap:6px"><span>Added</span><span>records:</span></div>`
  mails = [
    mail_of((1, "10:00"), "Domain: example.com\nDS: {record_of(:first)}"),
    mail_of(
      (2, "10:00"),
      "{heading}<p>Domain: example.com</p><p>DS: {record_of(:second)}</p>",
      "text/html",
    ),
  ]
  log = """
    domain example.com ttl 3600
    2027-01-09T10:00:00Z example.com drop the old key needs {record_of(:second)} and removal of {record_of(:first)}
    """
  report = """
    example.com (parent TTL 3600s)
      from 2027-01-01T10:00:00Z until 2027-01-02T10:00:00Z (message 1)
        DS {record_of(:first)}
      from 2027-01-02T10:00:00Z (message 2)
        DS {record_of(:second)}
      FLAGGED 2027-01-09T10:00:00Z drop the old key (log line 2)
        needs DS {record_of(:second)}
        confirmed 2027-01-02T10:00:00Z (message 2), TTL over at 2027-01-02T11:00:00Z
        needs removal of DS {record_of(:first)}
        not removed as of 2027-01-02T10:00:00Z (message 2)

    1 step checked, 1 flagged, 0 notices rejected, 0 warnings
    """
  expect_report(mails, log, 1, report)
}
