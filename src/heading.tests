import unicode
import ./listing { Listing }
import ./notice { read_mail }
import ./notice_text { expect_records, parse_plain }
import ./sample_notice {
  Html, Line, html_notice, message_of, problem_in, reading_below, sample_body,
}
import ./samples { Key, record_of, records_of }

test "a heading is one even beside characters that can't be seen" {
  text = "\u{FEFF}Removed:\u{200B}\nDomain: a.test\nDS: {record_of(:first)}"
  expect parse_plain(text) fails :record_below_heading("Removed:")
}

test "a heading is one even if its word has a character that can't be seen" {
  text = "Re{each("\u{AD}", "\u{200B}", "\u{34F}")}moved:\nDomain: a.test\nDS: {record_of(:first)}"
  expect parse_plain(text) fails :record_below_heading("Removed:")
}

test "a record's line may be a heading, but only for those below" {
  line = "DS: {record_of(:first)} ; and pending:"
  expect_records("Domain: a.test\n{line}", [("a.test", [:first])])
  expect parse_plain(
    "Domain: a.test\n{line}\nDS: {record_of(:second)}"
  ) fails :record_below_heading(line)
}

test "one record below a heading that says added makes the whole listing partial" {
  start = "Domain: a.test\nDS: {record_of(:first)}\nAdded:"
  expect parse_plain(start).get("a.test")?.is_partial == false

  below = "DS: {record_of(each(Key.first, :second))}"
  expect parse_plain("{start}\n{each("", "Now held:")}\n{below}").get("a.test")?.is_partial == true
}

table Word  | text: Str     | refuses_record: Bool | refuses_none: Bool {
  removed   | "removed"     | true                 | false
  deleted   | "DELETED"     | true                 | false
  previous  | "Previous"    | true                 | false
  old       | "oLd"         | true                 | false
  requested | "requested"   | true                 | true
  pending   | "Pending"     | true                 | true
  failed    | "failed"      | true                 | true
  both      | "old, failed" | true                 | true
  current   | "current"     | false                | false
  longer    | "older"       | false                | false
  ending    | "hold"        | false                | false
  joined    | "old-town"    | false                | false
  numbered  | "old2"        | false                | false
  accented  | "éold"        | false                | false
  prefixed  | "depending"   | false                | false
  added     | "Added"       | false                | false
  readded   | "re-added"    | false                | false
}

// What comes between a line's start and the word.
table Opening | text: Str {
  nothing     | ""
  words       | "The records that are "
  bracket     | "Records\t("
  quotes      | "* “"
  wide_space  | "Records\u{2003}"
  comment     | ";"
}

table Closing | text: Str        | makes_heading: Bool {
  colon       | ":"              | true
  spaces      | " : \t"          | true
  words       | ", as of today:" | true
  marks       | "”)*:"           | true
  wide_space  | ":\u{2003}"      | true
  nothing     | ""               | false
  period      | "."              | false
  inner_colon | ": see below"    | false
}

data Remark { opening: Opening, word: Word, closing: Closing, is_retracted: Bool }

fn Remark.line(self) -> Line {
  Line { text: @opening.text + @word.text + @closing.text, is_retracted: @is_retracted }
}

fn Remark.is_heading(self) -> Bool { @closing.makes_heading and not @is_retracted }

// A remark, and then one domain's listing. The remark may come after the Domain line.
data Section { remark: Remark, is_domain_first: Bool, key: Key?, is_zone_file: Bool }

fn Section.lines(self, name: Str) -> List<Line> {
  (remark, named) = (@remark.line(), Line { text: "Domain: {name}" })
  start = if @is_zone_file { "{name}. IN DS" } else { "DS:" }
  entry = Line { text: if @key is some(key) { "{start} {record_of(key)}" } else { "DS: none" } }
  if @is_domain_first { [named, remark, entry] } else { [remark, named, entry] }
}

type Sections = List<Section> where 1 <= it.size <= 4

// The reason that the last of these sections gives to reject its notice.
fn refusal_at(sections: [Section]) -> Text? {
  has_record = sections[sections.size - 1].key is not none
  first = try sections.map(section => section.remark).first_where(remark => {
    remark.is_heading()
      and if has_record { remark.word.refuses_record } else { remark.word.refuses_none }
  })

  heading = unicode.trim(first.line().text)
  if has_record {
    return "a record follows \"{heading}\", so the parent may not hold it"
  }

  "\"DS: none\" follows \"{heading}\", so the parent may still hold records"
}

test "a notice is read just if no heading above a record or a DS: none speaks against it" (
  sections: Sections,
  footer: Remark,
  html: Html?,
) {
  var lines = List<Line>()
  for index, section in sections { lines += section.lines("d{index}.test") }
  reading = read_mail(message_of(lines + [footer.line()], html)).reading

  for last in 0..sections.size {
    reason = refusal_at(sections[..last + 1]) else continue
    expect reading is :unreadable(problem) and problem.message() == reason
    return
  }

  for index, section in sections {
    keys: List<Key> = if section.key is some(key) { [key] } else { [] }
    expect reading is :readable(notice)
      and notice.listings.get("d{index}.test")?.records == records_of(keys)
  }
}

test "a listing is partial just if a heading above one of its records says added" (
  drawn: Sections,
  footer: Remark,
  html: Html?,
) {
  // The words that would reject the notice are turned into the one that matters here.
  var sections = drawn, lines = List<Line>()
  for index, edit section in sections {
    if section.remark.word.refuses_record { section.remark.word = :added }
    lines += section.lines("d{index}.test")
  }

  reading = read_mail(message_of(lines + [footer.line()], html)).reading
  for index, section in sections {
    is_below_added =
      sections[..index + 1].any(each => each.remark.is_heading() and each.remark.word is :added)
    expect reading is :readable(notice)
      and notice.listings.get("d{index}.test")?.is_partial
        == (is_below_added and section.key is not none)
  }
}

test "a heading that a style sheet might hide or show makes a notice partial, and doesn't reject it" {
  heading = each("<p class=x>Added:</p>", "<p>Added: <span class=x>nothing</span></p>")
  page = "<style>.x \{ display: none }</style>{heading}<pre>{sample_body()}</pre>"
  expect read_mail(html_notice(page)).reading is :readable(notice)
    and notice.listings.get("a.test") == Listing { records: records_of([:first]), is_partial: true }
}

test "a record isn't confirmed if a style sheet might leave it under Removed:" {
  heading = each("<p class=x>Removed:</p>", "<p>Removed: <span class=x>nothing</span></p>")
  page = "<style>.x \{ display: none }</style>{heading}<pre>{sample_body()}</pre>"
  expect problem_in(html_notice(page)) is not none
}

test "DS: none isn't believed if a style sheet might leave it under Pending:" {
  heading = each("<p class=x>Pending:</p>", "<p>Pending: <span class=x>nothing</span></p>")
  page = "<style>.x \{ display: none }</style>{heading}<pre>Domain: a.test\nDS: none</pre>"
  expect problem_in(html_notice(page)) is not none
}

// HTML that shows a heading, and the heading as it shows. Each has WORD for the heading's word.
const shown_headings: List<(Text, Text)> = [
  (`<p><span style="margin-right:6px">WORD</span>DS records:</p>`, "WORD DS records:"),
  (
    `<div style="display:flex;gap:6px"><span>WORD</span><span>records:</span></div>`,
    "WORD records:",
  ),
  (
    `<table><tr><td style="display:block">WORD:</td><td style="display:block">Ref 5</td></tr></table>`,
    "WORD:",
  ),
  ("<dl><dd>WORD:</dd><dd>Ref 5</dd></dl>", "WORD:"),
  ("<style>div\{white-space:pre-line}</style><div>WORD:\nRef 5</div>", "WORD:"),
  (`<div>This was <div style="display:inline">WORD</div> today:</div>`, "This was WORD today:"),
  (`<p>WORD <br style="display:none">records:</p>`, "WORD records:"),
  ("<p>WORD:</p>", "WORD:"),
]

test "what shows as a heading is one, and is quoted as it shows" {
  (markup, shown) = each(shown_headings)
  word = each(Word.all.filter(word => word.refuses_record or word is :added))
  page = markup.replace("WORD", each(copy word.text, "{word.text[..2]}&shy;{word.text[2..]}"))
  heading = shown.replace("WORD", word.text)
  if word is :added {
    expect reading_below(page) is :readable(notice)
      and notice.listings.get("a.test")
        == Listing { records: records_of([:first]), is_partial: true }
  } else {
    expect reading_below(page) == :unreadable(:bad_text(:record_below_heading(heading)))
  }

  if word.refuses_none {
    expect reading_below(page, "none") == :unreadable(:bad_text(:none_below_heading(heading)))
  } else {
    expect reading_below(page, "none") is :readable(_)
  }
}
