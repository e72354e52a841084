// Finds the elements that a style sheet might strike out or hide. Whether it does can depend on the
// screen and on its other rules, so this errs toward doubting too many.
import html
import html/appearance { Style }
import ./css_rules { Feature, features_in, features_of }

// An element is in doubt if it has one of these features.
pub type Doubts { features: Set<Feature> = Set() }

pub fn Doubts.none() -> Doubts { Doubts {} }

pub fn Doubts.of(css: Str, page: [html.Token]) -> Doubts {
  selectors = retracting_selectors(css)
  if selectors.is_empty() { return Doubts {} }

  var on_page = Set.of(css_rules.implied_tags), doubts = Doubts {}
  for token in page {
    if token is :start(tag) { on_page.extend(features_of(tag)) }
  }

  // The last feature is that of the element that's styled, or of one around it.
  for selector in selectors {
    wanted = features_in(selector)
    if wanted.all(feature => on_page.has(feature)) { doubts.features.add(wanted.last() else "*") }
  }

  doubts
}

pub fn Doubts.is_empty(self) -> Bool { @features.is_empty() }

pub fn Doubts.covers(self, tag: html.Tag) -> Bool {
  not @is_empty() and features_of(tag).any(feature => @features.has(feature))
}

pub fn retracts(style: Style) -> Bool {
  style.is_struck or style.is_invisible or style.is_displayed == false
}

fn retracting_selectors(css: Str) -> List<Text> {
  rules =
    css_rules.parse(css).filter(rule => retracts(appearance.read_style(rule.declarations, none)))
  rules.flat_map(rule => rule.selectors)
}
