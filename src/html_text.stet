// Turns a notice that has only an HTML version into lines of text.
import html

// The text in these elements is unseen, quoted or struck out, so it confirms nothing.
fn is_left_out(tag: Str) -> Bool {
  tag is "script" | "style" | "title" | "blockquote" | "del" | "s" | "strike"
}

// What stands for an element's start or end. A table's row becomes one line.
table separator(tag: Str) -> Str {
  "br" or "p" or "div" or "pre" or "hr" or "blockquote" => "\n"
  "table" or "tr" or "ul" or "ol" or "li" or "dl" or "dt" => "\n"
  "h1" or "h2" or "h3" or "h4" or "h5" or "h6" => "\n"
  "td" or "th" or "dd"                         => " "
  else                                         => ""
}

pub fn convert(source: Str) -> Text {
  var text = "", left_out_depth = 0, is_preformatted = false
  for token in html.tokenizer(source) {
    match token {
      :start(tag) => {
        text.add(separator(tag.name))
        if is_left_out(tag.name) { left_out_depth += 1 }
        if tag.name == "pre" { is_preformatted = true }
      }
      :end(name) => {
        text.add(separator(name))
        if is_left_out(name) and left_out_depth > 0 { left_out_depth -= 1 }
        if name == "pre" { is_preformatted = false }
      }
      :text(words) => if left_out_depth == 0 {
        if is_preformatted { text.add(words) } else { text.add(words.replace("\n", " ")) }
      }
      :comment(_) => {}
    }
  }

  text
}

fn lines_of(source: Str) -> List<Text> {
  convert(source).lines().map(line => line.words().list().join(" ")).filter(line => line != "")
}

expect lines_of("<p>Domain:\r\n<b>a</b>.test<br>DS: 1 &amp; 2") == ["Domain: a.test", "DS: 1 & 2"]
expect lines_of("<tr><th>DS:</th><td>1</td></tr><tr><td>2<td>3") == ["DS: 1", "2 3"]
expect lines_of("<pre>a\nb</pre>c\nd") == ["a", "b", "c d"]
expect lines_of("<style>a</style></s><blockquote>b<del>c</del>d</blockquote><!--e-->f") == ["f"]
