// Works out which of a style sheet's rules may apply to an element, and how it may then be styled.
import html
import html/css_syntax
import html/specificity
import ./css_declared { Declared }
import ./css_rules { Feature, Rule, features_in }

// One selector of a rule. It may apply to an element that has all of `own`, inside others that have
// all of `around`. If it's plain, no screen's size, position or state comes into it.
data Selector {
  own: List<Feature>,
  around: List<Feature>,
  specificity: Int,
  is_plain: Bool,
  is_important: Bool,
  declared: Declared,
}

// Each selector, with the last place that it has in the sheet.
type Selectors = Map<Selector, Int>

// A selector is kept under the last of its `own`, and then the last of its `around`, so that a page
// with many rules and many elements doesn't try each on each.
pub type Cascade {
  has_media: Bool,  // some of the rules are only for some screens, or for print
  selectors: Map<Feature, Map<Feature, Selectors>> = Map(),
}

pub fn Cascade.new(has_media: Bool) -> Cascade { Cascade { has_media } }

const combinators = ascii_set(" \t\r\n>+~")
const sibling_marks = ascii_set("+~")
const condition_marks = ascii_set(":[>+~")

// `declared` is what the rule declares, and `place` is its position in the sheet.
pub fn Cascade.add(edit self, rule: Rule, declared: Declared, place: Int) {
  for text in rule.selectors {
    subject = css_syntax.split_outside(text, combinators).last() else continue
    context = text.trim_suffix(subject)
    own = features_in(subject)
    var around = if context.find_in(sibling_marks) is none { features_in(context) } else { [] }
    around.retain(feature => not css_rules.implied_tags.has(feature))
    is_plain = not @has_media and not rule.is_nested and text.find_in(condition_marks) is none
    is_important = rule.declarations.contains("important")

    edit for_subject = @selectors.get_or_insert(own.last() else "*", Map())
    edit selectors = for_subject.get_or_insert(around.last() else "*", Map())
    selectors.put(
      Selector { own, around, specificity: specificity.of(text), is_plain, is_important, declared },
      place,
    )
  }
}

// Has each feature of the elements that are open, with their positions.
pub type OpenFeatures = Map<Feature, List<Size>>

// Returns the selectors that may apply to an element, the weakest first.
fn Cascade.selectors_for(self, features: [Feature], open: OpenFeatures) -> List<Selector> {
  var found = List<(Selector, Int)>()
  for feature in features {
    for_subject = @selectors.get(feature) else continue
    for key in if for_subject.size < open.size { for_subject.keys() } else { open.keys() } {
      selectors = for_subject.get(key) else continue
      for selector, place in selectors {
        may_apply = selector.own.all(each => features.has(each))
          and selector.around.all(each => open.has(each))
        if may_apply { found.push((selector, place)) }
      }
    }
  }

  found.sort_by(((selector, place)) => (selector.specificity, place))
  found.map(((selector, _)) => selector)
}

// Returns the ways that an element may be styled, the likeliest first. A mail program may ignore
// the style sheet, so the tag's own style is always one of them.
pub fn Cascade.styles_of(
  self,
  tag: html.Tag,
  features: [Feature],
  open: OpenFeatures,
) -> List<Declared> {
  selectors = @selectors_for(features, open)
  own = Declared.parse(tag.get("style") else "", tag.get("hidden"))
  usual = Declared.of_tag(tag.name)
  var from_sheet = usual
  for selector in selectors {
    if selector.is_plain { from_sheet = selector.declared.over(from_sheet) }
  }

  likeliest = own.over(from_sheet)
  var styles: List<Declared> = [likeliest]
  styles.push_unique(own.over(usual))
  for selector in selectors {
    styles.push_unique(
      if selector.is_important {
        selector.declared.over(likeliest)
      } else {
        own.over(selector.declared.over(from_sheet))
      }
    )
  }

  styles
}
