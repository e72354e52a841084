// Reads a page's style sheet once, into the three forms that it's needed in.
import html
import html/appearance { Style, StyleSheet }
import ./css_cascade { Cascade }
import ./css_declared { Declared }
import ./css_rules

pub data Sheet {
  // Just the rules for a class, as in `.old` or `td.old`. They're trusted as an element's own style
  // is, for what they strike out and where they break lines, but not for what they hide.
  class_rules: StyleSheet,
  hiding_selectors: List<Text>,  // of every rule that strikes out or hides, for `Doubts`
  cascade: Cascade,              // every rule, for the layout
}

pub fn Sheet.of(page: [html.Token]) -> Sheet {
  css = read_css(page)
  var class_rules = StyleSheet.new()
  class_rules.add(css)

  var hiding_selectors = List<Text>(), cascade = Cascade.new(has_media(page))
  for place, rule in css_rules.parse(css) {
    declared = Declared.parse(rule.declarations)
    if declared.strikes_or_hides == true { hiding_selectors.extend(rule.selectors) }
    if declared != (Declared {}) { cascade.add(rule, declared, place) }
  }

  Sheet { class_rules, hiding_selectors, cascade }
}

// Returns an element's style, by its own attributes and the rules for its classes.
pub fn Sheet.trusted_style(self, tag: html.Tag) -> Style {
  from_sheet = @class_rules.style_for(tag.name, tag.get("class") else "")
  appearance.read_style(tag.get("style") else "", tag.get("hidden"), from_sheet)
}

// A style applies to the whole page, including what comes before it.
fn read_css(tokens: [html.Token]) -> Text {
  var css = "", is_in_style = false
  for token in tokens {
    match token {
      :start(tag) => is_in_style = tag.name == "style"
      :end(_) => is_in_style = false
      :text(rules) => if is_in_style { css.add(rules) }
      :comment(_) => {}
    }
  }

  css
}

fn has_media(tokens: [html.Token]) -> Bool {
  tokens.any(token => {
    token is :start(tag)
      and tag.name == "style"
      and (tag.get("media") else "all") is not "all" | "screen"
  })
}
