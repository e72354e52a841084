// What's read of a notice, and what's passed over as prose, quoted or hidden.
import codec
import server/scenarios
import /src/mail_writer { separator }
import /src/main { expect_report, log_needing, mail_of }
import /src/samples { record_of }

test "an encoded notice is decoded, and its plain version is read ahead of its HTML"
    with scenarios {
  (first, second) = ("{record_of(:first)}", "{record_of(:second)}")
  wrapped = "Domain: example.com\nDS: {first[..42]}\n  {first[42..].lower_ascii()}\n"
  encoded = wrapped.bytes.chunks(57).map(line => codec.base64(line)).join("\n")
  versions = """
    --b
    Content-Type: text/plain; charset=iso-8859-1
    Content-Transfer-Encoding: quoted-printable

    Gr=FC=DFe
    example.com. IN DS {second[..30]}=
    {second[30..]}
    --b
    Content-Type: text/html

    <p>Domain: example.com</p><p>DS: {record_of(:twin)}</p>
    --b--
    """
  mails = [
    mail_of((1, "10:00"), encoded, "text/plain\nContent-Transfer-Encoding: base64"),
    mail_of((2, "10:00"), versions, "multipart/alternative; boundary=b").replace("\n", "\r\n"),
  ]
  log = """
    domain example.com ttl 3600
    2027-01-02T11:00:00Z example.com drop the old key needs {second} and removal of {first}
    """
  report = """
    example.com (parent TTL 3600s)
      from 2027-01-01T10:00:00Z until 2027-01-02T10:00:00Z (message 1)
        DS {first}
      from 2027-01-02T10:00:00Z (message 2)
        DS {second}
      ok 2027-01-02T11:00:00Z drop the old key (log line 2)
        needs DS {second}
        confirmed 2027-01-02T10:00:00Z (message 2), TTL over at 2027-01-02T11:00:00Z
        needs removal of DS {first}
        confirmed 2027-01-02T10:00:00Z (message 2), TTL over at 2027-01-02T11:00:00Z

    1 step checked, 0 flagged, 0 notices rejected, 0 warnings
    """
  expect_report(mails, log, 0, report)
}

test "a notice may name its registrar and its name servers" with scenarios {
  (start, end) = ("Domain: example.com", "DS: {record_of(:second)}")
  details = "Registrar: Names.example, Inc.\nName servers: ns1.host.example, ns2.host.example"
  mails = [
    mail_of((3, "10:00"), "{start}\n{details}\n{end}"),
    mail_of((4, "10:00"), "{start}\nNAMESERVERS: ns1.host.example\nNS: ns2.host.example\n{end}"),
  ]
  report = """
    example.com (parent TTL 86400s)
      from 2027-01-03T10:00:00Z until 2027-01-04T10:00:00Z (message 1)
        DS {record_of(:second)}
      from 2027-01-04T10:00:00Z (message 2)
        DS {record_of(:second)}
      ok 2027-01-04T10:00:00Z retire the old key (log line 2)
        needs DS {record_of(:second)}
        confirmed 2027-01-03T10:00:00Z (message 1), TTL over at 2027-01-04T10:00:00Z

    1 step checked, 0 flagged, 0 notices rejected, 0 warnings
    """
  expect_report(mails, log_needing("example.com", :second, day: 4), 0, report)
}

test "a notice with no sound date, or an unclear listing, is rejected with its reason"
    with scenarios {
  listing = "Domain: example.com\nDS: {record_of(:first)}"
  (date, rest) = ("Date: 1 Jan 2027 10:00", "Subject: DS update\n\n{listing}\n\n")
  mails: List<Text> = [
    "{separator}{rest}",
    "{separator}{date} +0000\n{date} +0000\n{rest}",
    "{separator}{date} IST\n{rest}",
    mail_of((1, "10:00"), "{listing}\n{listing}"),
    mail_of((1, "10:00"), "{listing}\nDS: none"),
    mail_of((1, "10:00"), "{listing}\nAnd for example.net:\nDS: {record_of(:second)}"),
    mail_of((1, "10:00"), "{listing}\nWe also hold {record_of(:second)}."),
  ]
  log = """
    domain example.com ttl 3600
    2027-01-09T10:00:00Z example.com retire the old key needs {record_of(:first)}
    """
  report = """
    example.com (parent TTL 3600s)
      no notices
      FLAGGED 2027-01-09T10:00:00Z retire the old key (log line 2)
        needs DS {record_of(:first)}
        no notice confirms that record

    REJECTED message 1 "DS update": it has no Date header
    REJECTED message 2 "DS update": it has more than one Date header
    REJECTED message 3 "DS update": "1 Jan 2027 10:00 IST" isn't a date with a known time zone
    REJECTED message 4 "DS update": it has two listings for example.com
    REJECTED message 5 "DS update": it says both that example.com has DS records and that it has none
    REJECTED message 6 "DS update": a DS line follows "And for example.net:", which seems to name another domain
    REJECTED message 7 "DS update": unreadable record "We also hold {record_of(:second)}.": it isn't a DS line or a zone file's line

    1 step checked, 1 flagged, 7 notices rejected, 0 warnings
    """
  expect_report(mails, log, 1, report)
}

test "a reply or a forwarded notice doesn't bring a record back" with scenarios {
  listing = "Domain: example.com\nDS: {record_of(:first)}"
  both = "{listing}\nDS: {record_of(:second)}"
  reply = "Yes, we sent that.\n\n-----Original Message-----\nSent: 1 January 2027\n\n{both}"
  forwarded = "<div>For your files.</div><div>---------- Forwarded message ---------</div>"
    + "<div>Domain: example.com</div><div>DS: {record_of(:second)}</div>"
  mails = [
    mail_of((1, "10:00"), both),
    mail_of((2, "10:00"), listing),
    mail_of((3, "10:00"), reply),
    mail_of((4, "10:00"), forwarded, "text/html"),
  ]
  report = """
    example.com (parent TTL 86400s)
      from 2027-01-01T10:00:00Z until 2027-01-02T10:00:00Z (message 1)
        DS {record_of(:first)}
        DS {record_of(:second)}
      from 2027-01-02T10:00:00Z (message 2)
        DS {record_of(:first)}
      FLAGGED 2027-01-06T10:00:00Z retire the old key (log line 2)
        needs DS {record_of(:second)}
        withdrawn 2027-01-02T10:00:00Z (message 2)

    REJECTED message 3 "DS update": it lists no domain's DS records
    REJECTED message 4 "DS update": it lists no domain's DS records

    1 step checked, 1 flagged, 2 notices rejected, 0 warnings
    """
  expect_report(mails, log_needing("example.com", :second), 1, report)
}

test "what a notice quotes doesn't reject it" with scenarios {
  body = """
    We have read your original message.
    Domain: example.com
    DS: {record_of(:second)}

    --- ORIGINAL MESSAGE ---
    Requested:
    Domain: example.com
    DS: {record_of(:twin)}
    Domain: other.example
    DS: 1 13 2 ABC
    """
  report = """
    example.com (parent TTL 86400s)
      from 2027-01-04T10:00:00Z (message 1)
        DS {record_of(:second)}
      ok 2027-01-06T10:00:00Z retire the old key (log line 2)
        needs DS {record_of(:second)}
        confirmed 2027-01-04T10:00:00Z (message 1), TTL over at 2027-01-05T10:00:00Z

    1 step checked, 0 flagged, 0 notices rejected, 0 warnings
    """
  expect_report([mail_of((4, "10:00"), body)], log_needing("example.com", :second), 0, report)
}

test "a hidden record is passed over, but one that only may be hidden rejects its notice"
    with scenarios {
  listing = "<p>Domain: example.com</p><p>DS: {record_of(:first)}</p>"
  line = "DS: {record_of(:second)}"
  on_phone = "<style>@media (max-width:600px)\{.x\{display:none}}</style>"
  struck = "<style>.x\{text-decoration:line-through}</style>"
  mails = [
    mail_of((1, "10:00"), "{listing}<p style=\"display:none\">{line}</p>", "text/html"),
    mail_of((2, "10:00"), "{struck}{listing}<p class=x>{line}</p>", "text/html"),
    mail_of((3, "10:00"), "{on_phone}{listing}<p class=x>{line}</p>", "text/html"),
    mail_of((4, "10:00"), "{listing}<p><s>{line}</p>", "text/html"),
    mail_of((5, "10:00"), "{on_phone}{listing}<p class=x>Thank you.</p>", "text/html"),
  ]
  log = """
    domain example.com ttl 3600
    2027-01-09T10:00:00Z example.com retire the old key needs {record_of(:first)}
    2027-01-09T10:00:00Z example.com retire the old key needs {record_of(:second)}
    """
  report = """
    example.com (parent TTL 3600s)
      from 2027-01-01T10:00:00Z until 2027-01-02T10:00:00Z (message 1)
        DS {record_of(:first)}
      from 2027-01-02T10:00:00Z until 2027-01-05T10:00:00Z (message 2)
        DS {record_of(:first)}
      from 2027-01-05T10:00:00Z (message 5)
        DS {record_of(:first)}
      ok 2027-01-09T10:00:00Z retire the old key (log line 2)
        needs DS {record_of(:first)}
        confirmed 2027-01-01T10:00:00Z (message 1), TTL over at 2027-01-01T11:00:00Z
      FLAGGED 2027-01-09T10:00:00Z retire the old key (log line 3)
        needs DS {record_of(:second)}
        no notice confirms that record

    REJECTED message 3 "DS update": its style sheet may strike out or hide some of what it lists
    REJECTED message 4 "DS update": the message is damaged: a quoted, struck-out or hidden <s> has no end tag

    2 steps checked, 1 flagged, 2 notices rejected, 0 warnings
    """
  expect_report(mails, log, 1, report)
}
