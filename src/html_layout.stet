// Works out how far apart a page's words may show, to find the headings that its styles make.
// As it follows every rule, it also tells which text is hidden for TTL (see html_text.stet).
import html
import unicode
import ./css_cascade { Cascade, OpenFeatures }
import ./css_declared { Declared, Flow }
import ./css_rules { Feature }
import ./heading { Finder, LaidOut }
import ./html_gap { Parting }
import ./visible

const joined = Parting.exactly(:joined)
const space = Parting.exactly(:space)
const new_line = Parting.exactly(:new_line)

// An element that's open. The defaults are those of the page itself.
data Element {
  name: Text = "",
  features: List<Feature> = [],
  edge: Parting = joined,  // at its start and its end
  line_break: Parting = space,  // for one in its source
  flows: List<Flow> = [:normal],  // the likeliest first
  boxes: Int = 0,  // how many boxes it is or is inside, each of which has lines of its own
  floats: Bool = false,
  takes_no_room: Bool = false,  // It has `display: none` however it's styled, so it parts no words.
  may_take_no_room: Bool = false,  // This reading leaves it out as doubted.
  is_hidden_for_ttl: Bool = false,
}

// `styles` has the ways that it may be styled, the likeliest first.
fn Element.child(self, name: Str, styles: [Declared], is_doubted: Bool) -> Element {
  edges = @flows.flat_map(flow => styles.map(style => edge_of(name, style, flow)))
  line_breaks = styles.map(style => match style.keeps_line_breaks {
    some(keeps) => if keeps { new_line } else { space }
    none => @line_break
  })

  var flows = List<Flow>()
  for style in styles { flows.push_unique(flow_of(style)) }
  floats = styles.any(style => style.floats == true)
  is_box = floats
    or @flows.any(flow => flow is :row | :mixed)
    or styles.any(style => style.display is some(:inline_box | :cell))

  is_surely_hidden =
    styles[0].strikes_or_hides == true and not styles.any(style => style.strikes_or_hides == false)
  Element {
    name,
    edge: any_of(edges),
    line_break: any_of(line_breaks),
    flows,
    boxes: @boxes + if is_box { 1 } else { 0 },
    floats,
    takes_no_room: @takes_no_room or styles.all(style => style.display is some(:hidden)),
    may_take_no_room: @may_take_no_room or is_doubted,
    is_hidden_for_ttl: @is_hidden_for_ttl or is_surely_hidden,
  }
}

fn any_of(partings: [Parting]) -> Parting {
  var all = partings[0]
  for parting in partings { all = all.or_else(parting) }
  all
}

fn flow_of(style: Declared) -> Flow {
  match style.flow {
    some(:row) => style.direction else :row
    some(flow) => flow
    // Another rule may make it flex.
    none => if style.direction is none { :normal } else { :mixed }
  }
}

// `flow` is that of the element's parent.
fn edge_of(name: Str, style: Declared, flow: Flow) -> Parting {
  if style.display is some(:hidden) and html.is_void(name) { return joined }
  if name == "br" or flow is :column { return new_line }
  if flow is :row { return space.or_else(joined) }
  if flow is :mixed { return space.or_else(joined).or_else(new_line) }

  usual = if style.is_spaced { space.or_else(joined) } else { joined }
  box = usual.or_else(if style.fills_line { new_line } else { space })
  if style.floats == true { return box }

  // If a hidden element's text is read, it's shown after all. If not, `shown` closes the gap.
  display = if style.display is some(:hidden) {
    Declared.of_tag(name).display
  } else {
    style.display
  }

  match display else :inline {
    :inline | :hidden => usual
    :inline_box => box
    :cell => space
    :block => new_line
    :unknown => usual.or_else(new_line)
  }
}

pub type Layout {
  cascade: Cascade,
  open: List<Element> = [Element {}],
  positions: OpenFeatures = Map.of_pairs([("*", [0])]),
  pending: Parting = new_line,  // since the last word
  fewest_boxes: Int = 0,        // that have been open since then
  finder: Finder = Finder.new(),
}

pub fn Layout.new(take cascade: Cascade) -> Layout {
  var layout = Layout { cascade }
  for name in ["html", "body"] { layout.start(html.Tag { name }, false) }
  layout
}

fn Layout.current(self) -> read Element { @open[@open.size - 1] }

// `is_doubted` says that a style sheet might hide it, and that its text is left out.
pub fn Layout.start(edit self, tag: html.Tag, is_doubted: Bool) {
  @end_implied_by(tag.name)
  features = css_rules.features_of(tag)
  styles = @cascade.styles_of(tag, features, @positions)
  element = Element { ..@current().child(tag.name, styles, is_doubted), features }
  @part(element.shown(element.edge))
  if html.is_void(tag.name) or tag.foreign and tag.is_self_closing { return }

  for feature in element.features { @positions.get_or_insert(feature, []).push(@open.size) }
  @open.push(element)
}

pub fn Layout.end(edit self, name: Str) {
  if name is "html" | "body" { return }  // What follows is still inside them.
  if @innermost(name) is some(position) {
    @close_from(position)
  } else if name is "p" | "br" {
    @part(@current().shown(new_line))
  }
}

// Some elements need no end tag before the next of their kind.
fn Layout.end_implied_by(edit self, name: Str) {
  match name {
    "p" => if @current().name == "p" { @end("p") }
    "li" => @end_inside(["li"], ["ul", "ol", "table"])
    "dd" | "dt" => @end_inside(["dd", "dt"], ["dl", "table"])
    "td" | "th" => @end_inside(["td", "th"], ["table"])
    "tr" | "tbody" | "tfoot" => @end_inside(["td", "th", "tr"], ["table"])
    else => {}
  }
}

fn Layout.end_inside(edit self, names: [Str], containers: [Str]) {
  container = containers.filter_map(name => @innermost(name)).max() else 0
  for name in names {
    if @innermost(name) is some(position) and position > container { @close_from(position) }
  }
}

fn Layout.innermost(self, feature: Str) -> Size? { copy try (try @positions.get(feature)).last() }

fn Layout.close_from(edit self, position: Size) {
  while @open.size > position and @open.pop() is some(element) {
    for feature in element.features {
      edit positions = @positions.get(feature) else panic("an open element's features are listed")
      _ = positions.pop()
      if positions.is_empty() { _ = @positions.swap_remove(feature) }
    }

    if @current().boxes < @fewest_boxes {
      // A block that follows a float goes beside it, as if it were one more box.
      @fewest_boxes = @current().boxes - if element.floats { 1 } else { 0 }
      @pending = @pending.softened()
    }

    @part(element.shown(element.edge))
  }
}

fn Element.shown(self, parting: Parting) -> Parting {
  if @takes_no_room {
    joined
  } else if @may_take_no_room {
    parting.or_else(joined)
  } else {
    parting
  }
}

fn Layout.part(edit self, parting: Parting) {
  is_in_box = @current().boxes > @fewest_boxes
  @pending = @pending.followed_by(if is_in_box { parting.softened() } else { parting })
}

// Whether a style strikes out or hides the text here on any screen, and no other may undo that.
pub fn Layout.is_hidden_for_ttl(self) -> Bool { @current().is_hidden_for_ttl }

pub fn Layout.add_line_break(edit self) { @part(@current().shown(@current().line_break)) }

// Text that's struck out or invisible says nothing, but it takes up room.
pub fn Layout.add_retracted(edit self) { @part(@current().shown(joined.or_else(space))) }

// `text` has no line break, and is in `line` of the page's text.
pub fn Layout.add_text(edit self, text: Str, line: Size) {
  shown = visible.as_shown(text)
  var rest = shown[..]
  while not rest.is_empty() {
    (spaces, from_word) = unicode.split_prefix_where(rest, char => char.is_space())
    (word, after) = unicode.split_prefix_where(from_word, char => not char.is_space())
    rest = after
    if not spaces.is_empty() { @part(space) }
    if word.is_empty() { continue }

    @finder.add(replace(edit @pending, joined), word, line)
    @fewest_boxes = @current().boxes
  }
}

pub fn Layout.headings(edit self) -> List<LaidOut> {
  @finder.end_line()
  @finder.found
}
