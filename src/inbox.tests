import ./samples { added, confirmed, record_of }

// Receives notices with these bodies, an hour apart.
fn inbox_with(bodies: [Str]) -> Inbox {
  log = step_log.parse("domain a.test ttl 60\ndomain b.test ttl 60")
  var inbox = Inbox.new()
  for index, body in bodies {
    mail = notice.read_mail("Date: 1 Jan 2027 0{index}:00 +0000\nSubject: DS\n\n{body}")
    inbox.receive(log, index + 1, mail)
  }

  inbox
}

test "each domain of a notice gets its own records" {
  inbox = inbox_with(["Domain: a.test\nDS: {record_of(:first)}\nDomain: b.test\nDS: none"])
  expect inbox.history("a.test").entries == History.of([confirmed(0, [:first])]).entries
  expect inbox.history("b.test").entries == History.of([confirmed(0, [])]).entries
  expect inbox.rejections.is_empty()
}

test "a notice may be partial for one domain and not for another" {
  inbox = inbox_with(["a.test. DS {record_of(:first)}\nAdded:\nb.test. DS {record_of(:second)}"])
  expect inbox.history("a.test").entries == History.of([confirmed(0, [:first])]).entries
  expect inbox.history("b.test").entries == History.of([added(0, [:second])]).entries
}

test "a rejected notice doesn't change even the domains that it lists properly" {
  (flaw, reason) = each(
    ("Domain: c.test\nDS: none", Reason.unknown_domain("c.test")),
    ("Domain: b.test\nDS: 1", :unreadable(:bad_text(:bad_record("DS: 1", :missing_fields)))),
  )
  inbox =
    inbox_with(["Domain: a.test\nDS: {record_of(:first)}", "Domain: a.test\nDS: none\n{flaw}"])
  expect inbox.history("a.test").entries == History.of([confirmed(0, [:first])]).entries
  expect inbox.history("b.test").entries.is_empty()
  expect inbox.rejections == [Rejection { message: 2, subject: "DS", reason }]
}

test "a rejected notice's TTL isn't noted" {
  flaw = each("Domain: c.test\nDS: none", "Domain: b.test\nDS: 1")
  line = "a.test. 61 IN DS {record_of(:first)}"
  expect inbox_with([line]).longest_ttls.get("a.test") == StatedTtl { seconds: 61, message: 1 }
  expect inbox_with(["{line}\n{flaw}"]).longest_ttls.is_empty()
}
