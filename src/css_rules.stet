// Splits a style sheet into its rules, and says what their selectors ask of an element.
import html
import html/css_syntax

// What a selector can ask of an element, in lower case: "td", ".old", "#gone", "[hidden" or "*".
pub type Feature = Text

// A browser adds these elements where the page leaves them out.
pub const implied_tags: List<Feature> = ["html", "body", "tbody"]

// It's all in lower case. A rule is nested if it's inside `@media` or the like.
pub data Rule { selectors: List<Text>, declarations: Text, is_nested: Bool }

pub fn parse(css: Str) -> List<Rule> {
  text = css_syntax.strip_comments(css).replace("<!--", " ").replace("-->", " ").lower_ascii()
  var rules = List<Rule>(), depth = 0
  for piece in text.split('}') {
    depth = max(depth + piece.count("\{") - 1, 0)
    (start, some(declarations)) = piece.cut_last('{') else continue
    list = css_syntax.split_outside(after_last(after_last(start, '{'), ';'), ",")
    selectors = list.filter(selector => not selects_decoration(selector)).map(each => copy each)
    rules.push(Rule { selectors, declarations, is_nested: depth > 0 })
  }

  rules
}

fn after_last(text: Str, mark: Ascii) -> Str { text.cut_last(mark).1 else text }

// These are drawn beside an element's text.
fn selects_decoration(selector: Str) -> Bool {
  selector.ends_with(":before") or selector.ends_with(":after") or selector.contains("::-")
}

pub fn features_of(tag: html.Tag) -> List<Feature> {
  var features: List<Feature> = ["*", tag.name]
  for (name, value) in tag.attributes {
    features.push("[{name}")
    if name == "id" { features.push("#{value.lower_ascii()}") }
    if name == "class" {
      features += value.lower_ascii().words().map(class => ".{class}")
    }
  }

  features
}

// Leaves out the conditions that only narrow a selector, such as `:not(.new)` or `="value"`.
pub fn features_in(selector: Str) -> List<Feature> {
  var features = List<Feature>(), rest = selector, prefix = ""
  while rest.get(0) is some(first) {
    name_size = css_syntax.name_size(rest)
    if name_size > 0 {
      if prefix != ":" { features.push(prefix + rest[..name_size].replace("\\", "")) }
      rest = rest[name_size..]
      if prefix == "[" { rest = css_syntax.cut_outside(rest, "]").1 else "" }
      prefix = ""
    } else if first == '(' {
      rest = css_syntax.cut_outside(rest[1..], ")").1 else ""
    } else {
      if first is '.' | '#' | '[' | ':' { prefix = rest[..1] }
      if first is '+' | '~' { features.push("*") }  // What came before is only a sibling.
      rest = rest[1..]
    }
  }

  features
}

expect parse("a\{} @media x \{ b\{} i\{} } u\{}").map(rule => rule.is_nested)
  == [false, true, true, false]

test features_in {
  "tr.old > td"                   => ["tr", ".old", "td"]
  "#a *"                          => ["#a"]
  "i + :not(.new)"                => ["i", "*"]
  `a[href="x] .y"]:nth-child(2n)` => ["a", "[href"]
  `.sm\:hidden.größe`             => [".sm:hidden", ".größe"]
}

test "a selector is read to its end, whatever comes before" (start: Text) {
  expect features_in(start.replace("(", "").replace("[", "") + "  .old").last() == ".old"
}
