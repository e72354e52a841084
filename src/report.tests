import ./notice
import ./samples { Key, hour, record_of }

fn report_on(log_text: Str, messages: [Str]) -> Report {
  log = step_log.parse(log_text)
  var received = Inbox.new()
  for index, message in messages { received.receive(log, index + 1, notice.read_mail(message)) }
  Report.of(log, received)
}

fn notice_at(clock: Str, value: Str) -> Text {
  "Date: 1 Jan 2027 {clock} +0000\n\nDomain: a.test\nDS: {value}"
}

test "each kind of verdict is explained, in order of time" {
  record = record_of(:first)
  log = """
    domain a.test ttl 3600
    {hour(6)} a.test late needs {record}
    {hour(0)} a.test publish needs nothing
    {hour(1)} a.test hasty needs {record}
    {hour(3)} a.test patient needs {record}
    {hour(4)} a.test mistaken needs {record_of(:second)}
    """
  report = report_on(log, [notice_at("05:00", "none"), notice_at("01:30", "{record}")])
  expect not report.is_clean()
  expect report.text == """
    a.test (parent TTL 3600s)
      from 2027-01-01T01:30:00Z until 2027-01-01T05:00:00Z (message 2)
        DS {record}
      from 2027-01-01T05:00:00Z (message 1)
        no DS records
      unchecked 2027-01-01T00:00:00Z publish (log line 3)
      FLAGGED 2027-01-01T01:00:00Z hasty (log line 4)
        needs DS {record}
        confirmed 2027-01-01T01:30:00Z (message 2), TTL over at 2027-01-01T02:30:00Z
        taken 1h 30m too early
      ok 2027-01-01T03:00:00Z patient (log line 5)
        needs DS {record}
        confirmed 2027-01-01T01:30:00Z (message 2), TTL over at 2027-01-01T02:30:00Z
      FLAGGED 2027-01-01T04:00:00Z mistaken (log line 6)
        needs DS {record_of(:second)}
        no notice confirms that record
      FLAGGED 2027-01-01T06:00:00Z late (log line 2)
        needs DS {record}
        withdrawn 2027-01-01T05:00:00Z (message 1)

    4 steps checked, 3 flagged, 0 notices rejected, 0 warnings

    """
}

test "each verdict on a removal is explained, in the order written" {
  (first, second) = (record_of(:first), record_of(:second))
  log = """
    domain a.test ttl 3600
    domain b.test ttl 3600
    {hour(2)} a.test hasty needs removal of {first}
    {hour(3)} a.test patient needs {second} and removal of {first}
    {hour(4)} a.test mixed needs removal of all and removal of {first}
    {hour(4)} b.test mistaken needs removal of {first} and removal of all
    """
  expect report_on(log, [notice_at("01:00", "{first}"), notice_at("02:00", "{second}")]).text == """
    a.test (parent TTL 3600s)
      from 2027-01-01T01:00:00Z until 2027-01-01T02:00:00Z (message 1)
        DS {first}
      from 2027-01-01T02:00:00Z (message 2)
        DS {second}
      FLAGGED 2027-01-01T02:00:00Z hasty (log line 3)
        needs removal of DS {first}
        confirmed 2027-01-01T02:00:00Z (message 2), TTL over at 2027-01-01T03:00:00Z
        taken 1h too early
      ok 2027-01-01T03:00:00Z patient (log line 4)
        needs DS {second}
        confirmed 2027-01-01T02:00:00Z (message 2), TTL over at 2027-01-01T03:00:00Z
        needs removal of DS {first}
        confirmed 2027-01-01T02:00:00Z (message 2), TTL over at 2027-01-01T03:00:00Z
      FLAGGED 2027-01-01T04:00:00Z mixed (log line 5)
        needs removal of all DS records
        not removed as of 2027-01-01T02:00:00Z (message 2)
        needs removal of DS {first}
        confirmed 2027-01-01T02:00:00Z (message 2), TTL over at 2027-01-01T03:00:00Z

    b.test (parent TTL 3600s)
      no notices
      FLAGGED 2027-01-01T04:00:00Z mistaken (log line 6)
        needs removal of DS {first}
        no notice lists that record
        needs removal of all DS records
        no notice lists that domain

    4 steps checked, 3 flagged, 0 notices rejected, 0 warnings

    """
}

test "notices that disagree get a warning" {
  messages = [notice_at("01:00", "{record_of(:first)}"), notice_at("01:00", "none")]
  report = report_on("domain a.test ttl 60", messages)
  expect not report.is_clean()
  expect report.text == """
    a.test (parent TTL 60s)
      from 2027-01-01T01:00:00Z (messages 1, 2)
        no DS records
        WARNING: these notices disagree, so only the records in all of them count

    0 steps checked, 0 flagged, 0 notices rejected, 1 warning

    """
}

test "a notice with a longer TTL than the log's gets a warning" {
  messages = [60, 61, 5].map(ttl => """
    Date: 1 Jan 2027 01:00 +0000

    a.test. {ttl} IN DS {record_of(:first)}
    a.test. 1 IN DS {record_of(:second)}
    """)
  report = report_on("domain a.test ttl 60", [messages[0], messages[1], messages[2]])
  expect report.text.lines()[1] == "  WARNING: message 2 gives a longer TTL, of 61s"
  expect not report.is_clean()
  expect report_on("domain a.test ttl 61", [messages[0], messages[1], messages[2]]).is_clean()
}

test "a rejected notice's subject can't forge a line or reach the terminal" {
  report = report_on("domain a.test ttl 60", ["Subject: =?utf-8?Q?a=0Aok=1B[2J?=\n\n"])
  expect not report.is_clean()
  expect report.text == """
    a.test (parent TTL 60s)
      no notices

    REJECTED message 1 "a\u{FFFD}ok\u{FFFD}[2J": it has no Date header

    0 steps checked, 0 flagged, 1 notice rejected, 0 warnings

    """
}

expect report_on("domain a.test ttl 60", [notice_at("01:00", "none")]).is_clean()
expect duration_text(24h + 61s) == "1d 1m 1s"
expect duration_text(500ms) == "500ms"
expect time_text(hour(0) + 1us) == "2027-01-01T00:00:00.000001Z"
expect time_text(Moment.from_seconds(253_402_300_800)) == "+010000-01-01T00:00:00Z"

type Capitals = as_written | upper | first_letters

fn Capitals.applied_to(self, text: Str) -> Text {
  match self {
    :as_written => text
    :upper => text.upper_ascii()
    :first_letters => text.words().map(word => word[..1].upper_ascii() + word[1..]).join(" ")
  }
}

// The wording is the report's own, so that a new one is tried too.
test "every need that a line states, in the log's words or the report's, is checked or refused" (
  key: Key,
  capitals: Capitals,
  is_in_log_form: Bool,
  has_wide_spaces: Bool,
) {
  record = record_of(key)
  need = each(Need.record(record), :removal(:record(record)), :removal(:all))
  printed = "needs {need_text(need)}"
  form = if is_in_log_form {
    printed.replace(" DS records", "").replace(" DS", "")
  } else {
    printed
  }

  words = capitals.applied_to(form).replace(" ", if has_wide_spaces { "\u{A0}" } else { " " })
  before = each("", "retire ", "retire (", "retire,", "retire needs nothing, ")
  after = each("", " and needs {record_of(:first)}", ") needs nothing", " needs removal of all")

  line = "2027-01-01T00:00:00Z a.test {before}{words}{after}"
  log = step_log.parse("domain a.test ttl 60\n{line}") catch _ { return }
  expect log.zones.values()[0].steps[0].needs.has(need)
}
