// Notices that give a longer TTL than the log's.
import server/scenarios
import /src/main { expect_report, mail_of }
import /src/samples { record_of }

test "a longer TTL on a line of its own gets a warning" with scenarios {
  labeled = "Domain: example.com\nDS: {record_of(:first)}\nTTL: 172800 seconds\n\n"
    + "Domain: example.net\nTTL: 3600\nDS: {record_of(:twin)}"
  zone_file = "$TTL 86400\nexample.net. 3600 IN DS {record_of(:twin)}\nexample.org. IN DS {record_of(:second)}"
  log = """
    domain example.com ttl 3600
    domain example.net ttl 3600
    domain example.org ttl 3600
    2027-01-01T12:00:00Z example.com retire the old key needs {record_of(:first)}
    """
  report = """
    example.com (parent TTL 3600s)
      WARNING: message 1 gives a longer TTL, of 172800s
      from 2027-01-01T10:00:00Z (message 1)
        DS {record_of(:first)}
      ok 2027-01-01T12:00:00Z retire the old key (log line 4)
        needs DS {record_of(:first)}
        confirmed 2027-01-01T10:00:00Z (message 1), TTL over at 2027-01-01T11:00:00Z

    example.net (parent TTL 3600s)
      from 2027-01-01T10:00:00Z until 2027-01-02T10:00:00Z (message 1)
        DS {record_of(:twin)}
      from 2027-01-02T10:00:00Z (message 2)
        DS {record_of(:twin)}

    example.org (parent TTL 3600s)
      WARNING: message 2 gives a longer TTL, of 86400s
      from 2027-01-02T10:00:00Z (message 2)
        DS {record_of(:second)}

    1 step checked, 0 flagged, 0 notices rejected, 2 warnings
    """
  expect_report([mail_of((1, "10:00"), labeled), mail_of((2, "10:00"), zone_file)], log, 1, report)
}

test "a TTL line warns unless it's surely hidden, and a record's own TTL mustn't be in doubt"
    with scenarios {
  hidden = "<style>.x\{display:none}</style>"
  on_phone = "<style>@media (max-width:600px)\{.x\{display:none}}</style>"
  surely =
    "{hidden}<p>Domain: example.com</p><p>DS: {record_of(:first)}</p><p class=x>TTL: 172800</p>"
  maybe =
    "{on_phone}<p>Domain: example.net</p><p>DS: {record_of(:twin)}</p><p class=x>TTL: 7200</p>"
  in_record = "{hidden}<p>example.com. <b class=x>60</b> IN DS {record_of(:second)}</p>"
  zone_file = "$TTL 86400 ; one day\n$TTL 2d\nexample.org. IN DS {record_of(:second)}"
  mails = [
    mail_of((1, "10:00"), surely, "text/html"),
    mail_of((1, "10:00"), maybe, "text/html"),
    mail_of((2, "10:00"), in_record, "text/html"),
    mail_of((3, "10:00"), zone_file),
  ]
  log = """
    domain example.com ttl 3600
    domain example.net ttl 3600
    domain example.org ttl 3600
    2027-01-09T10:00:00Z example.com retire the old key needs {record_of(:first)}
    """
  report = """
    example.com (parent TTL 3600s)
      from 2027-01-01T10:00:00Z (message 1)
        DS {record_of(:first)}
      ok 2027-01-09T10:00:00Z retire the old key (log line 4)
        needs DS {record_of(:first)}
        confirmed 2027-01-01T10:00:00Z (message 1), TTL over at 2027-01-01T11:00:00Z

    example.net (parent TTL 3600s)
      WARNING: message 2 gives a longer TTL, of 7200s
      from 2027-01-01T10:00:00Z (message 2)
        DS {record_of(:twin)}

    example.org (parent TTL 3600s)
      WARNING: message 4 gives a longer TTL, of 86400s
      from 2027-01-03T10:00:00Z (message 4)
        DS {record_of(:second)}

    REJECTED message 3 "DS update": its style sheet may strike out or hide some of what it lists

    1 step checked, 0 flagged, 1 notice rejected, 2 warnings
    """
  expect_report(mails, log, 1, report)
}
