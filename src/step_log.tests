import ./samples { Key, hour, record_of }

test "a log with every kind of line" {
  log = parse("""
    \u{FEFF}# January's rollover
    domain Example.COM. ttl 86400
    domain example.org ttl 0\r

    2027-01-01T05:00:00Z example.com publish  the key needs nothing
    2027-01-01T03:00:00+01:00 EXAMPLE.com. retire what needs it needs {record_of(:second)}
    """)
  steps: List<Step> = [
    Step { line_number: 5, at: hour(5), action: "publish the key", needs: [] },
    Step {
      line_number: 6,
      at: hour(2),
      action: "retire what needs it",
      needs: [:record(record_of(:second))],
    },
  ]
  expect log.zones.keys() == ["example.com", "example.org"]
  expect log.zones.values() == [Zone { parent_ttl: 86400, steps }, Zone { parent_ttl: 0 }]
}

expect parse("").zones.is_empty()

// Returns what's wrong with a line that follows a declaration of a.test.
fn problem_in(line: Str) -> Problem? {
  _ = parse("domain a.test ttl 2147483647\n{line}") catch bad {
    expect bad.line_number == 2
    return bad.problem
  }

  none
}

test "a bad declaration is refused" {
  expect problem_in(each("domain", "domain b.test 5", "domain b.test ttl 5 s")) == :bad_declaration
  expect problem_in("domain b..test ttl 5") == :bad_name
  expect problem_in("domain b.test ttl {each("-1", "1d", "2147483648")}") == :bad_ttl
  expect problem_in("domain A.test. ttl 5") == :declared_twice("a.test")
}

test "a bad step is refused" {
  at = "2027-01-01T00:00:00Z"
  expect problem_in("{at}{each("", " a.test retire", " a.test needs nothing")}") == :bad_step
  expect problem_in("2027-01-01T00:00:00 a.test retire needs nothing") == :bad_time
  expect problem_in("{at} a..test retire needs nothing") == :bad_name
  expect problem_in("{at} b.test retire needs nothing") == :undeclared("b.test")
  expect problem_in("{at} a.test retire needs {each("", "22222")}") == :bad_record(:missing_fields)
}

test "each `and` has a need on either side, and `nothing` stands alone" {
  record = record_of(:first)
  needs = each(
    "{record} and",
    "and {record}",
    "{record} and and {record}",
    "{record} {record}",
    "{record} AND {record}",
    "{record} and nothing",
    "nothing and {record}",
    "nothing and nothing",
    "removal of all and nothing",
    "nothing and removal of all",
    "removal of all removal of all",
  )
  expect problem_in("{hour(0)} a.test retire needs {needs}") is some(:bad_record(_))
}

test "a removal is of one record or of all" {
  need = each(
    "removal",
    "removal of",
    "removal all",
    "removal of nothing",
    "removal of all DS records",
    "Removal of all",
    "removal of ALL",
    "all",
    "removal of 1 13 2 AB",
    "removal of removal of all",
  )
  expect problem_in("{hour(0)} a.test retire needs {need}") is some(:bad_record(_))
}

test "plain records come before removals" {
  start = "{each("", "{record_of(:twin)} and ")}removal of {each("all", "{record_of(:first)}")}"
  expect problem_in("{hour(0)} a.test retire needs {start} and {record_of(:second)}")
    == :record_after_removal
}

test "a removal isn't taken for part of the action" {
  target =
    each("all", "all,", "all.", "all#tidy", "all old keys", "{record_of(:first)}", "11111 13")
  expect problem_in("{hour(0)} a.test retire needs removal of {target} needs nothing")
    == :need_in_action
}

test "an action may speak of a removal" {
  words = each("", "of", "of keys", "of 2 keys", "of allowances", "of all-day locks", "of allées")
  expect problem_in("{hour(0)} a.test note and tidy what needs removal {words} needs nothing")
    is none
}

test "an action may speak of what needs DS work" {
  words = each("needs DS review", "Needs DS", "NEEDS DS 22222", "needs removal of DS records")
  expect problem_in("{hour(0)} a.test drop the key that {words} needs nothing") is none
}

test "a step's need isn't taken for part of its action" {
  step = "2027-01-01T00:00:00Z a.test retire needs {record_of(:first)}"
  line = each(
    "{step} # the rest needs nothing",
    "{step} and needs {record_of(:second)}",
    "{step}2027-01-02T00:00:00Z a.test tidy up needs nothing",
  )
  expect problem_in(line) == :need_in_action
  expect problem_in("# January\r{step}") == :stray_cr
}

table Joint | text: Str {
  line      | "\n"
  crlf      | "\r\n"
  cr        | "\r"
  lost      | ""
  space     | " "
  comment   | " # "
  cr_note   | "\n# note\r"
}

// A removal with no key is of all.
data Written { records: List<Key>, removals: List<Key?>, joint: Joint }

fn Written.text(self) -> Text {
  targets = @removals.map(key => if key is some(gone) { "{record_of(gone)}" } else { "all" })
  needs = @records.map(key => "{record_of(key)}") + targets.map(target => "removal of {target}")
  if needs.is_empty() { "nothing" } else { needs.join(" and ") }
}

fn Written.needs(self) -> List<Need> {
  targets =
    @removals.map(key => if key is some(gone) { Target.record(record_of(gone)) } else { :all })
  @records.map(key => Need.record(record_of(key))) + targets.map(target => Need.removal(target))
}

test "a log is refused, or has every step that was written" (steps: List<Written>) {
  var text = "domain a.test ttl 60\n"
  for step in steps {
    text.add("{hour(0)} a.test retire what needs 2 keys needs {step.text()}{step.joint.text}")
  }

  log = parse(text) catch _ {
    expect steps.any(step => step.joint is not :line | :crlf)
    return
  }

  expect log.zones.values()[0].steps.map(step => step.needs) == steps.map(step => step.needs())
}
