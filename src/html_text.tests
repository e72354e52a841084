import ./html_region { Unclosed }

// Returns the lines that aren't blank or quoted.
fn lines_of(source: Str) -> List<Text> {
  lines = read_page(source).trusting.text.lines().map(line => line.words().list().join(" "))
  lines.filter(line => line != "" and not line.starts_with(">"))
}

expect lines_of("<p>Domain:\r\n<b>a</b>.test<br>DS: 1 &amp; 2") == ["Domain: a.test", "DS: 1 & 2"]
expect lines_of("<tr><th>DS:</th><td>1</td></tr><tr><td>2<td>3") == ["DS: 1", "2 3"]
expect lines_of("<pre>a\nb</pre>c\nd") == ["a", "b", "c d"]
expect lines_of("<style>a</style></s><blockquote>b<del>c</del>d</blockquote><!--e-->f") == ["f"]

expect read_page("<script>a</script>b<s>c\nd</s>e<br>f").trusting.text == "> c d\nbe\nf\n"
expect read_page("<pre>a<s>\nb</s>\nc").trusting.text == "\na\n> b\n\nc\n"

test "a block is on lines of its own" {
  tag = each(
    "p",
    "div",
    "ul",
    "ol",
    "li",
    "dl",
    "dt",
    "table",
    "tr",
    "h1",
    "h2",
    "h3",
    "h4",
    "h5",
    "h6",
  )
  expect lines_of("a<{tag}>b</{tag}>c") == ["a", "b", "c"]
}

test "an element that's unseen, quoted or struck out is left out" {
  tag = each("script", "style", "title", "template", "blockquote", "q", "del", "s", "strike", "S")
  expect lines_of("<p>a<p><{tag}>old</{tag}><p>b") == ["a", "b"]
}

test "so is one whose style strikes it out or hides it" {
  attribute = each(
    `style="color: red; text-decoration: line-through"`,
    `style="text-decoration-line:line-through"`,
    `class="record old"`,
    `style="display: none"`,
    `style="visibility: hidden"`,
    "hidden",
  )
  body = "a<span {attribute}>b<span>c</span>d</span><span class=record style='color: red'>e</span>"
  sheet = `<style>.record { color: blue } .old { text-decoration: line-through }</style>`
  expect lines_of(each(sheet + body, body + sheet)) == ["ae"]
}

test "only its own end tag ends what's left out" {
  page = each(
    "<blockquote></s>old</blockquote>",
    "<s></del>old</s>",
    "<s><s>old</s>old</s>",
    "<del><s>old</del>old</s>",
  )
  expect lines_of("{page}new") == ["new"]
}

test "a hidden element that holds nothing hides nothing" {
  expect lines_of(each("<img hidden>a", "<svg><path style='display: none'/></svg>a")) == ["a"]
}

test "where a left-out element ends is never guessed" {
  expect read_page("<table><tr><td><s>old<td>new</table>") fails Unclosed { tag: "s" }
  expect read_page("<ul><li hidden>old<li>new</li></ul>") fails Unclosed { tag: "li" }
}

test "a rule casts no doubt on text that it can't apply to" {
  rule = each(".absent p", "img.absent + p", "p::before", "p::-webkit-scrollbar", ".note br")
  readings = read_page("<style>{rule} \{ display: none }</style><p class=note><img>a<br>b</p>")
  expect readings.doubting == readings.trusting
}
