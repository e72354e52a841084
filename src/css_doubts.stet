// Finds the elements that a style sheet might strike out or hide. Whether it does can depend on the
// screen and on its other rules, so this errs toward doubting too many.
import html
import ./css_rules { Feature, features_in, features_of }

// An element is in doubt if it has one of these features.
pub type Doubts { features: Set<Feature> = Set() }

pub fn Doubts.none() -> Doubts { Doubts {} }

// `selectors` are those of the rules that strike out or hide.
pub fn Doubts.of(selectors: [Text], page: [html.Token]) -> Doubts {
  if selectors.is_empty() { return Doubts {} }

  var on_page = Set.of(css_rules.implied_tags), doubts = Doubts {}
  for token in page {
    if token is :start(tag) { on_page.extend(features_of(tag)) }
  }

  // The last feature is that of the element that's styled, or of one around it.
  for selector in selectors {
    wanted = features_in(selector)
    if wanted.all(feature => on_page.has(feature)) { doubts.features.add(wanted.last() else "*") }
  }

  doubts
}

pub fn Doubts.is_empty(self) -> Bool { @features.is_empty() }

pub fn Doubts.covers(self, tag: html.Tag) -> Bool {
  not @is_empty() and features_of(tag).any(feature => @features.has(feature))
}
