// Finds the elements that a style sheet might strike out or hide. Whether it does can depend on the
// screen and on its other rules, so this errs toward doubting too many.
import html
import html/appearance { Style }
import html/css_syntax

// What a selector can ask of an element, in lower case: "td", ".old", "#gone", "[hidden" or "*".
type Feature = Text

// An element is in doubt if it has one of these features.
pub type Doubts { features: Set<Feature> = Set() }

pub fn Doubts.none() -> Doubts { Doubts {} }

// A browser adds these elements where the page leaves them out.
const implied_tags: List<Feature> = ["html", "body", "tbody"]

pub fn Doubts.of(css: Str, page: [html.Token]) -> Doubts {
  selectors = retracting_selectors(css)
  if selectors.is_empty() { return Doubts {} }

  var on_page = Set.of(implied_tags), doubts = Doubts {}
  for token in page {
    if token is :start(tag) { on_page.extend(features_of(tag)) }
  }

  // The last feature is that of the element that's styled, or of one around it.
  for selector in selectors {
    wanted = features_in(selector)
    if wanted.all(feature => on_page.has(feature)) { doubts.features.add(wanted.last() else "*") }
  }

  doubts
}

pub fn Doubts.is_empty(self) -> Bool { @features.is_empty() }

pub fn Doubts.covers(self, tag: html.Tag) -> Bool {
  not @is_empty() and features_of(tag).any(feature => @features.has(feature))
}

pub fn retracts(style: Style) -> Bool {
  style.is_struck or style.is_invisible or style.is_displayed == false
}

// Includes those inside `@media` and the like.
fn retracting_selectors(css: Str) -> List<Text> {
  rules = css_syntax.strip_comments(css).replace("<!--", " ").replace("-->", " ").lower_ascii()
  var selectors = List<Text>()
  for rule in rules.split('}') {
    (start, some(declarations)) = rule.cut_last('{') else continue
    if not retracts(appearance.read_style(declarations, none)) { continue }

    list = after_last(after_last(start, '{'), ';')
    for selector in css_syntax.split_outside(list, ",") {
      if not selects_decoration(selector) { selectors.push(selector) }
    }
  }

  selectors
}

fn after_last(text: Str, mark: Ascii) -> Str { text.cut_last(mark).1 else text }

// These are drawn beside an element's text.
fn selects_decoration(selector: Str) -> Bool {
  selector.ends_with(":before") or selector.ends_with(":after") or selector.contains("::-")
}

fn features_of(tag: html.Tag) -> List<Feature> {
  var features: List<Feature> = ["*", tag.name]
  for (name, value) in tag.attributes {
    features.push("[{name}")
    if name == "id" { features.push("#{value.lower_ascii()}") }
    if name == "class" {
      features += value.lower_ascii().words().map(class => ".{class}")
    }
  }

  features
}

// Leaves out the conditions that only narrow a selector, such as `:not(.new)` or `="value"`.
fn features_in(selector: Str) -> List<Feature> {
  var features = List<Feature>(), rest = selector, prefix = ""
  while rest.get(0) is some(first) {
    name_size = css_syntax.name_size(rest)
    if name_size > 0 {
      if prefix != ":" { features.push(prefix + rest[..name_size].replace("\\", "")) }
      rest = rest[name_size..]
      if prefix == "[" { rest = css_syntax.cut_outside(rest, "]").1 else "" }
      prefix = ""
    } else if first == '(' {
      rest = css_syntax.cut_outside(rest[1..], ")").1 else ""
    } else {
      if first is '.' | '#' | '[' | ':' { prefix = rest[..1] }
      if first is '+' | '~' { features.push("*") }  // What came before is only a sibling.
      rest = rest[1..]
    }
  }

  features
}

test features_in {
  "tr.old > td"                   => ["tr", ".old", "td"]
  "#a *"                          => ["#a"]
  "i + :not(.new)"                => ["i", "*"]
  `a[href="x] .y"]:nth-child(2n)` => ["a", "[href"]
  `.sm\:hidden.größe`             => [".sm:hidden", ".größe"]
}

test "a selector is read to its end, whatever comes before" (start: Text) {
  expect features_in(start.replace("(", "").replace("[", "") + "  .old").last() == ".old"
}
