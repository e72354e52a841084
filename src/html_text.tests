import ./html_region { Unclosed }
import ./notice { read_mail }
import ./sample_notice { expect_sample_notice, html_notice, marker, problem_in, sample_body }
import ./samples { record_of }

// Returns the lines that aren't blank or quoted.
fn lines_of(source: Str) -> List<Text> {
  lines = read_page(source).trusting.text.lines().map(line => line.words().list().join(" "))
  lines.filter(line => line != "" and not line.starts_with(">"))
}

expect lines_of("<p>Domain:\r\n<b>a</b>.test<br>DS: 1 &amp; 2") == ["Domain: a.test", "DS: 1 & 2"]
expect lines_of("<tr><th>DS:</th><td>1</td></tr><tr><td>2<td>3") == ["DS: 1", "2 3"]
expect lines_of("<pre>a\nb</pre>c\nd") == ["a", "b", "c d"]
expect lines_of("<style>a</style></s><blockquote>b<del>c</del>d</blockquote><!--e-->f") == ["f"]

expect read_page("<script>a</script>b<s>c\nd</s>e<br>f").trusting.text == "> c d\nbe\nf\n"
expect read_page("<pre>a<s>\nb</s>\nc").trusting.text == "\na\n> b\n\nc\n"

test "a block is on lines of its own" {
  tag = each(
    "p",
    "div",
    "ul",
    "ol",
    "li",
    "dl",
    "dt",
    "table",
    "tr",
    "h1",
    "h2",
    "h3",
    "h4",
    "h5",
    "h6",
  )
  expect lines_of("a<{tag}>b</{tag}>c") == ["a", "b", "c"]
}

test "an element that's unseen, quoted or struck out is left out" {
  tag = each("script", "style", "title", "template", "blockquote", "q", "del", "s", "strike", "S")
  expect lines_of("<p>a<p><{tag}>old</{tag}><p>b") == ["a", "b"]
}

test "an element whose style strikes it out or hides it is left out" {
  attribute = each(
    `style="color: red; text-decoration: line-through"`,
    `style="text-decoration-line:line-through"`,
    `class="record old"`,
    `style="display: none"`,
    `style="visibility: hidden"`,
    "hidden",
  )
  body = "a<span {attribute}>b<span>c</span>d</span><span class=record style='color: red'>e</span>"
  sheet = `<style>.record { color: blue } .old { text-decoration: line-through }</style>`
  expect lines_of(each(sheet + body, body + sheet)) == ["ae"]
}

test "only its own end tag ends what's left out" {
  page = each(
    "<blockquote></s>old</blockquote>",
    "<s></del>old</s>",
    "<s><s>old</s>old</s>",
    "<del><s>old</del>old</s>",
  )
  expect lines_of("{page}new") == ["new"]
}

test "a hidden element that holds nothing hides nothing" {
  expect lines_of(each("<img hidden>a", "<svg><path style='display: none'/></svg>a")) == ["a"]
}

test "where a left-out element ends is never guessed" {
  expect read_page("<table><tr><td><s>old<td>new</table>") fails Unclosed { tag: "s" }
  expect read_page("<ul><li hidden>old<li>new</li></ul>") fails Unclosed { tag: "li" }
}

test "a rule casts no doubt on text that it can't apply to" {
  rule = each(".absent p", "img.absent + p", "p::before", "p::-webkit-scrollbar", ".note br")
  readings = read_page("<style>{rule} \{ display: none }</style><p class=note><img>a<br>b</p>")
  expect readings.doubting == readings.trusting
}

test "HTML is read in the lines that a mail program shows" {
  record = "{record_of(:first)}"
  page = each(
    "<section>Domain: a.test</section><section>DS: {record}</section>",
    "<div style='white-space: pre-wrap'>{sample_body()}</div>",
  )
  expect_sample_notice(html_notice(page))
}

test "a listing isn't lost in the line before it" {
  page = "<pre>{sample_body()}</pre><div style='white-space: pre-wrap'>Also\nDomain: b.test\nDS: none</div>"
  expect read_mail(html_notice(page)).reading is :readable(notice) and notice.listings.has("b.test")
}

test "a struck-out record isn't confirmed" {
  (start, end) = each(
    ("<s>", "</s>"),
    ("<strike>", "</strike>"),
    ("<span style='text-decoration: line-through'>", "</span>"),
  )
  page = "<pre>{sample_body()}{start}DS: {record_of(:second)}"
  expect_sample_notice(html_notice("{page}{end}"))
  expect problem_in(html_notice(page)) is some(:damaged(_))
}

test "a record that a style sheet might strike out or hide rejects its notice" {
  rule = each(
    "tr.old td \{ text-decoration: line-through }",
    "#gone \{ text-decoration: line-through }",
    "@media screen \{ .old \{ text-decoration: line-through } }",
    ".old \{ display: none }",
  )
  row = "<tr class=old id=gone><td>DS: {record_of(:second)}</td></tr>"
  page = "<style>{rule}</style><pre>{sample_body()}</pre><table>{row}</table>"
  expect problem_in(html_notice(page)) == :doubtful_style
}

const last_row = "<div class='x old' id=gone data-old><i></i><span>"

// Each of these matches `last_row` or its span.
table Selector | text: Str {
  class        | ".old"
  two_classes  | "div.x.old"
  id           | "#gone"
  tag          | "SPAN"
  attribute    | "[data-old]"
  descendant   | ".old span"
  child        | "div>*"
  implied      | "body .old"
  sibling      | "i + span"
  position     | "span:last-child"
  negation     | "span:not(.new)"
  listed       | "h1, #gone, h2"
}

table Retracting | text: Str {
  struck         | "color: red; text-decoration: line-through"
  struck_line    | "TEXT-DECORATION-LINE:line-through !important"
  undisplayed    | "/* } */ display: none"
  invisible      | "visibility: hidden;"
}

test "whatever rule retracts a record, it isn't confirmed, and retracted prose does no harm" {
  rule = "{each(Selector.all).text} \{ {each(Retracting.all).text} }"
  css = each(rule, "p \{ color: red } @media (min-width: 1px) \{ {rule} }", "<!-- {rule} -->")
  start = html_notice("<style>{css}</style><pre>{sample_body()}</pre>{last_row}")
  expect_sample_notice("{start}Thank you</span></div>")

  message = "{start}DS: {record_of(:second)}</span></div>"
  if problem_in(message) is none { expect_sample_notice(message) }
}

test "a notice is rejected if a style sheet might hide or change a whole listing" {
  rest = each(
    "<p class=x>b.test. IN DS {record_of(:second)}</p>",
    "<p><span class=x>b</span>c.test. IN DS {record_of(:second)}</p>",
  )
  page = "<style>.x \{ display: none }</style><p>Added:</p><pre>{sample_body()}</pre>{rest}"
  expect problem_in(html_notice(page)) == :doubtful_style
}

test "a notice is rejected if a style sheet might hide a record's own TTL" {
  page = "<style>.x \{ display: none }</style>a.test. <b class=x>60</b> IN DS {record_of(:first)}"
  expect problem_in(html_notice(page)) == :doubtful_style
}

test "what a style sheet might hide in a quotation doesn't change its notice" {
  rule = "{each(Selector.all).text} \{ {each(Retracting.all).text} }"
  quoted = "<p>{marker}</p>{last_row}DS: {record_of(:second)}</span></div>"
  page = "<style>{rule}</style><pre>{sample_body()}</pre>{quoted}"
  expect_sample_notice(html_notice(page))
}

test "a rule that needs a class from the quotation casts no doubt above it" {
  own = "<table><tr><td>Domain: a.test<tr><td>DS: {record_of(:first)}</table>"
  quoted = "{marker}<table class=old><tr><td>DS: {record_of(:second)}</table>"
  page = "<style>.old td \{ text-decoration: line-through }</style>{own}{quoted}"
  expect_sample_notice(html_notice(page))
}

test "a notice is rejected if a style sheet might hide its marker, or a record above that" {
  rest = each(
    "<p class=x>{marker}</p><p>DS: {record_of(:second)}</p>",
    "<p class=x>DS: {record_of(:second)}</p><p>{marker}</p>",
  )
  page = "<pre>{sample_body()}</pre>{rest}<style>.x \{ display: none }</style>"
  expect problem_in(html_notice(page)) == :doubtful_style
}
