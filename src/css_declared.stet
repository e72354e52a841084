// What a tag or one style declares: where words and lines are parted, and whether they're hidden.
import html/appearance { Style }
import html/css_syntax

pub type Display = hidden | inline | inline_box | cell | block | unknown

// How an element sets out its children. A grid, or a flex box that wraps, is `mixed`.
pub type Flow = normal | row | column | mixed

// A field is none if nothing sets it.
pub data Declared {
  display: Display? = none,
  flow: Flow? = none,       // by `display`
  direction: Flow? = none,  // in case it's a flex box
  keeps_line_breaks: Bool? = none,
  floats: Bool? = none,
  strikes_or_hides: Bool? = none,  // false if it may undo that
  is_spaced: Bool = false,         // at its left or right
  fills_line: Bool = false,        // in case it's a box
}

pub fn Declared.of_tag(name: Str) -> Declared {
  display: Display = match name {
    "script" | "style" | "title" | "template" => :hidden
    "td" | "th" => :cell
    "img" | "input" | "button" | "select" | "textarea" => :inline_box
    else => if appearance.separates_words(name) { :block } else { :inline }
  }

  keeps_line_breaks = if name is "pre" | "listing" | "xmp" | "textarea" { true } else { none }
  Declared { display, keeps_line_breaks }
}

// `hidden` is the attribute of that name.
pub fn Declared.parse(declarations: Str, hidden: Str? = none) -> Declared {
  if declarations.is_empty() and hidden is none { return Declared {} }

  style = appearance.read_style(declarations, hidden)
  var declared = Declared { keeps_line_breaks: style.keeps_line_breaks }
  lowered = css_syntax.strip_comments(declarations).lower_ascii()
  for declaration in css_syntax.split_outside(lowered, ";") {
    (property, some(value)) = declaration.cut(':') else continue
    declared.set(property.trim(), value.cut('!').0.trim())
  }

  if style.is_displayed == false { declared.display = :hidden }
  if strikes_or_hides(style) { declared.strikes_or_hides = true }
  declared
}

pub fn strikes_or_hides(style: Style) -> Bool {
  style.is_struck or style.is_invisible or style.is_displayed == false
}

fn Declared.set(edit self, property: Str, value: Str) {
  if property is "display" | "visibility" | "text-decoration" | "text-decoration-line" {
    @strikes_or_hides = false
  }

  match property {
    "display" => {
      @display = display_of(value)
      @flow = if value.contains("grid") {
        :mixed
      } else if value.contains("flex") {
        :row
      } else {
        :normal
      }
    }
    "flex-direction" | "flex-wrap" | "flex-flow" => {
      if value.words().any(word => word.starts_with("wrap")) { @direction = :mixed }
      if value.contains("column") and @direction is none { @direction = :column }
    }
    "float" => @floats = value != "none"
    "position" => if value is "absolute" | "fixed" { @floats = true }
    "width" | "min-width" => if value == "100%" { @fills_line = true }
    "clear" => if value != "none" { @fills_line = true }
    else => if is_at_sides(property) and may_be_wide(value) { @is_spaced = true }
  }
}

table display_of(value: Str) -> Display {
  "none"                 => :hidden
  "inline" or "contents" => :inline
  "inline-block" or "inline-flex" or "inline-grid" or "inline-table" => :inline_box
  "table-cell"           => :cell
  "block" or "flow-root" or "flex" or "grid" or "list-item" or "table" or "table-row" => :block
  else                   => :unknown
}

fn is_at_sides(property: Str) -> Bool {
  (kind, side) = property.cut('-')
  kind is "margin" | "padding" | "border"
    and (side?.cut('-').0 else "left") is "left" | "right" | "inline" | "width"
}

fn may_be_wide(length: Str) -> Bool {
  length.contains("var(") or length.bytes.any(byte => byte is '1'..='9')
}

// What's set here, and otherwise what `weaker` sets.
pub fn Declared.over(self, weaker: Declared) -> Declared {
  Declared {
    display: @display else weaker.display,
    flow: @flow else weaker.flow,
    direction: @direction else weaker.direction,
    keeps_line_breaks: @keeps_line_breaks else weaker.keeps_line_breaks,
    floats: @floats else weaker.floats,
    strikes_or_hides: @strikes_or_hides else weaker.strikes_or_hides,
    is_spaced: @is_spaced or weaker.is_spaced,
    fills_line: @fills_line or weaker.fills_line,
  }
}
