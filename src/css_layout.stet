// What tags and styles say about where a page's words and lines are parted.
import html
import html/appearance
import html/css_syntax
import html/specificity
import ./css_doubts
import ./css_rules { Feature, features_in }

pub type Display = hidden | inline | inline_box | cell | block | unknown

// How an element sets out its children. A grid, or a flex box that wraps, is `mixed`.
pub type Flow = normal | row | column | mixed

// A field is none if nothing sets it.
pub data Declared {
  display: Display? = none,
  flow: Flow? = none,       // by `display`
  direction: Flow? = none,  // in case it's a flex box
  keeps_line_breaks: Bool? = none,
  floats: Bool? = none,
  retracts: Bool? = none,    // It strikes out or hides the element, or else may undo that.
  is_spaced: Bool = false,   // at its left or right
  fills_line: Bool = false,  // in case it's a box
}

pub fn Declared.of_tag(name: Str) -> Declared {
  display: Display = match name {
    "script" | "style" | "title" | "template" => :hidden
    "td" | "th" => :cell
    "img" | "input" | "button" | "select" | "textarea" => :inline_box
    else => if appearance.separates_words(name) { :block } else { :inline }
  }

  keeps_line_breaks = if name is "pre" | "listing" | "xmp" | "textarea" { true } else { none }
  Declared { display, keeps_line_breaks }
}

// `hidden` is the attribute of that name.
pub fn Declared.parse(declarations: Str, hidden: Str? = none) -> Declared {
  if declarations.is_empty() and hidden is none { return Declared {} }

  style = appearance.read_style(declarations, hidden)
  var declared = Declared { keeps_line_breaks: style.keeps_line_breaks }
  lowered = css_syntax.strip_comments(declarations).lower_ascii()
  for declaration in css_syntax.split_outside(lowered, ";") {
    (property, some(value)) = declaration.cut(':') else continue
    declared.set(property.trim(), value.cut('!').0.trim())
  }

  if style.is_displayed == false { declared.display = :hidden }
  if css_doubts.retracts(style) { declared.retracts = true }
  declared
}

fn Declared.set(edit self, property: Str, value: Str) {
  if property is "display" | "visibility" | "text-decoration" | "text-decoration-line" {
    @retracts = false
  }

  match property {
    "display" => {
      @display = display_of(value)
      @flow = if value.contains("grid") {
        :mixed
      } else if value.contains("flex") {
        :row
      } else {
        :normal
      }
    }
    "flex-direction" | "flex-wrap" | "flex-flow" => {
      if value.words().any(word => word.starts_with("wrap")) { @direction = :mixed }
      if value.contains("column") and @direction is none { @direction = :column }
    }
    "float" => @floats = value != "none"
    "position" => if value is "absolute" | "fixed" { @floats = true }
    "width" | "min-width" => if value == "100%" { @fills_line = true }
    "clear" => if value != "none" { @fills_line = true }
    else => if is_at_sides(property) and may_be_wide(value) { @is_spaced = true }
  }
}

table display_of(value: Str) -> Display {
  "none"                 => :hidden
  "inline" or "contents" => :inline
  "inline-block" or "inline-flex" or "inline-grid" or "inline-table" => :inline_box
  "table-cell"           => :cell
  "block" or "flow-root" or "flex" or "grid" or "list-item" or "table" or "table-row" => :block
  else                   => :unknown
}

fn is_at_sides(property: Str) -> Bool {
  (kind, side) = property.cut('-')
  kind is "margin" | "padding" | "border"
    and (side?.cut('-').0 else "left") is "left" | "right" | "inline" | "width"
}

fn may_be_wide(length: Str) -> Bool {
  length.contains("var(") or length.bytes.any(byte => byte is '1'..='9')
}

// What's set here, and otherwise what `weaker` sets.
pub fn Declared.over(self, weaker: Declared) -> Declared {
  Declared {
    display: @display else weaker.display,
    flow: @flow else weaker.flow,
    direction: @direction else weaker.direction,
    keeps_line_breaks: @keeps_line_breaks else weaker.keeps_line_breaks,
    floats: @floats else weaker.floats,
    retracts: @retracts else weaker.retracts,
    is_spaced: @is_spaced or weaker.is_spaced,
    fills_line: @fills_line or weaker.fills_line,
  }
}

// One selector of a rule. It may apply to an element that has all of `own`, inside others that have
// all of `around`. If it's plain, no screen's size, position or state comes into it.
data Rule {
  own: List<Feature>,
  around: List<Feature>,
  specificity: Int,
  is_plain: Bool,
  is_important: Bool,
  declared: Declared,
}

// Each rule, with the last place that it has in the sheet.
type Rules = Map<Rule, Int>

// A rule is kept under the last of its `own`, and then the last of its `around`, so that a page
// with many rules and many elements doesn't try each on each.
pub type Sheet { rules: Map<Feature, Map<Feature, Rules>> = Map() }

const combinators = ascii_set(" \t\r\n>+~")
const sibling_marks = ascii_set("+~")
const condition_marks = ascii_set(":[>+~")

// `has_media` says that some of the rules are only for some screens, or for print.
pub fn Sheet.parse(css: Str, has_media: Bool) -> Sheet {
  var sheet = Sheet {}
  for index, rule in css_rules.parse(css) {
    declared = Declared.parse(rule.declarations)
    if declared == (Declared {}) { continue }

    for selector in rule.selectors {
      subject = css_syntax.split_outside(selector, combinators).last() else continue
      context = selector.trim_suffix(subject)
      own = features_in(subject)
      var around = if context.find_in(sibling_marks) is none { features_in(context) } else { [] }
      around.retain(feature => not css_rules.implied_tags.has(feature))
      edit for_subject = sheet.rules.get_or_insert(own.last() else "*", Map())
      edit rules = for_subject.get_or_insert(around.last() else "*", Map())
      rules.put(
        Rule {
          own,
          around,
          specificity: specificity.of(selector),
          is_plain: not has_media
            and not rule.is_nested
            and selector.find_in(condition_marks) is none,
          is_important: rule.declarations.contains("important"),
          declared,
        },
        index,
      )
    }
  }

  sheet
}

// Has each feature of the elements that are open, with their positions.
pub type OpenFeatures = Map<Feature, List<Size>>

// Returns the rules that may apply to an element, the weakest first.
fn Sheet.rules_for(self, features: [Feature], open: OpenFeatures) -> List<Rule> {
  var found = List<(Rule, Int)>()
  for feature in features {
    for_subject = @rules.get(feature) else continue
    for key in if for_subject.size < open.size { for_subject.keys() } else { open.keys() } {
      rules = for_subject.get(key) else continue
      for rule, place in rules {
        if rule.own.all(each => features.has(each)) and rule.around.all(each => open.has(each)) {
          found.push((rule, place))
        }
      }
    }
  }

  found.sort_by(((rule, place)) => (rule.specificity, place))
  found.map(((rule, _)) => rule)
}

// Returns the ways that an element may be styled, the likeliest first. A mail program may ignore
// the style sheet, so the tag's own style is always one of them.
pub fn Sheet.styles_of(
  self,
  tag: html.Tag,
  features: [Feature],
  open: OpenFeatures,
) -> List<Declared> {
  rules = @rules_for(features, open)
  own = Declared.parse(tag.get("style") else "", tag.get("hidden"))
  usual = Declared.of_tag(tag.name)
  var from_sheet = usual
  for rule in rules {
    if rule.is_plain { from_sheet = rule.declared.over(from_sheet) }
  }

  likeliest = own.over(from_sheet)
  var styles: List<Declared> = [likeliest]
  styles.push_unique(own.over(usual))
  for rule in rules {
    styles.push_unique(
      if rule.is_important {
        rule.declared.over(likeliest)
      } else {
        own.over(rule.declared.over(from_sheet))
      }
    )
  }

  styles
}
