// Turns a notice that has only an HTML version into lines of text.
import html
import html/appearance { Style }
import ./body { Body }
import ./css_declared { strikes_or_hides }
import ./css_doubts { Doubts }
import ./css_sheet { Sheet }
import ./html_gap { Gap }
import ./html_layout { Layout }
import ./quotation

// An element that's left out has no end tag, so there's no telling which text is inside it.
pub data Unclosed { tag: Text }

// The text in these elements isn't part of what the notice says.
fn is_metadata(tag: html.Tag) -> Bool { tag.name is "script" | "style" | "title" | "template" }

// The text in these elements is quoted, struck out or hidden, so it confirms nothing.
fn is_retracted(tag: html.Tag, style: Style) -> Bool {
  is_quoting_tag(tag) or tag.name is "del" | "s" | "strike" or strikes_or_hides(style)
}

fn is_quoting_tag(tag: html.Tag) -> Bool { tag.name is "blockquote" | "q" }

// The open elements of some kind. Each lasts until its own end tag, so `depths` counts the open
// elements that have its name, from itself inward.
type Region { depths: Map<Text, Int> = Map() }

fn Region.enter(edit self, tag: html.Tag, is_of_kind: Bool) {
  if html.is_void(tag.name) or tag.foreign and tag.is_self_closing { return }
  if is_of_kind or @depths.has(tag.name) { @depths.increment(tag.name) }
}

fn Region.leave(edit self, name: Str) {
  depth = @depths.get(name) else return
  if depth > 1 { @depths[name] = depth - 1 } else { _ = @depths.swap_remove(name) }
}

fn Region.is_open(self) -> Bool { not @depths.is_empty() }

fn Region.ends_at(self, name: Str) -> Bool { @depths.get(name) == 1 }

fn Region.check_closed(self) {
  if @depths.keys().first() is some(tag) { fail Unclosed { tag } }
}

// A line's retracted words are written above it as a quotation, since they may name the domain that
// the next records are for.
type Writer {
  text: Text = "",
  line_count: Size = 0,
  line: Text = "",
  retracted: Text = "",
  is_in_earlier_message: Bool = false,
  has_hidden_text: Bool = false,  // in this line, by a style sheet's rule that surely applies
  hidden_lines: Set<Size> = Set(),
}

fn Writer.add(edit self, words: Str, is_retracted: Bool) {
  if is_retracted { @retracted.add(words) } else { @line.add(words) }
}

fn Writer.separate(edit self, gap: Gap) {
  match gap {
    :joined => {}
    :space => {
      @line.push(' ')
      @retracted.push(' ')
    }
    :new_line => @end_line()
  }
}

fn Writer.end_line(edit self) {
  if not @retracted.is_blank() { @add_line("> {@retracted}") }
  if replace(edit @has_hidden_text, false) { @hidden_lines.add(@line_count) }
  @add_line(@line)
  if quotation.begins_earlier_message(@line) { @is_in_earlier_message = true }
  @retracted.clear()
  @line.clear()
}

fn Writer.add_line(edit self, line: Str) {
  @text.add("{line}\n")
  @line_count += 1
}

// What stands for an element's start or end. A table's row becomes one line.
fn gap_at(tag: Str) -> Gap {
  if tag is "td" | "th" | "dd" { return :space }
  if appearance.separates_words(tag) { :new_line } else { :joined }
}

// Records are read from the writer's lines, which go mostly by tags. A heading may also be a line
// of the layout, which goes by every style that may apply.
type Converter {
  layout: Layout,
  writer: Writer = Writer {},
  metadata: Region = Region {},
  retracted: Region = Region {},
  preformatted: Region = Region {},
  styled_blocks: Region = Region {},  // inline elements that a style puts on lines of their own
  own_tokens: Size = 0,               // how many come before any quotation that runs to the end
}

fn Converter.start(edit self, tag: html.Tag, style: Style, is_doubted: Bool) {
  @layout.start(tag, is_doubted)
  gap = gap_at(tag.name)
  is_styled_block = gap is :joined and style.is_block and not html.is_void(tag.name)
  @writer.separate(if is_styled_block { :new_line } else { gap })
  @styled_blocks.enter(tag, is_styled_block)
  @metadata.enter(tag, is_metadata(tag))
  @retracted.enter(tag, is_doubted or is_retracted(tag, style))
  @preformatted.enter(tag, style.keeps_line_breaks else (tag.name == "pre"))
}

fn Converter.end(edit self, name: Str) {
  @layout.end(name)
  @writer.separate(if @styled_blocks.ends_at(name) { :new_line } else { gap_at(name) })
  @styled_blocks.leave(name)
  @metadata.leave(name)
  @retracted.leave(name)
  @preformatted.leave(name)
}

fn Converter.add_text(edit self, words: Str) {
  if @metadata.is_open() { return }
  is_retracted = @retracted.is_open()
  for index, piece in words.split('\n').list() {
    if index > 0 {
      if @preformatted.is_open() { @writer.end_line() } else { @writer.add(" ", is_retracted) }
      @layout.add_line_break()
    }

    @writer.add(piece, is_retracted)
    if is_retracted {
      @layout.add_retracted()
    } else {
      @layout.add_text(piece, @writer.line_count)
      if @layout.is_surely_retracted() and not piece.is_blank() { @writer.has_hidden_text = true }
    }
  }
}

fn Converter.body(edit self) -> Body {
  Body { text: @writer.text, headings: @layout.headings(), hidden_lines: @writer.hidden_lines }
}

data Page { tokens: List<html.Token>, sheet: Sheet }

fn Page.parse(source: Str) -> Page {
  tokens = html.tokens(source)
  Page { sheet: Sheet.of(tokens), tokens }
}

fn Converter.run(page: Page, doubts: Doubts) -> Converter {
  var converter = Converter { layout: Layout.new(page.sheet.cascade) }
  for token in page.tokens {
    match token {
      :start(tag) => converter.start(tag, page.sheet.trusted_style(tag), doubts.covers(tag))
      :end(name) => converter.end(name)
      :text(words) => converter.add_text(words)
      :comment(_) => {}
    }

    if not converter.writer.is_in_earlier_message { converter.own_tokens += 1 }
  }

  converter.writer.end_line()
  converter
}

// `certain` is `whole`, but treats all that a style sheet might retract as retracted.
pub data Converted { whole: Body, certain: Body }

pub fn convert(source: Str) -> Converted {
  page = Page.parse(source)
  var trusting = Converter.run(page, Doubts.none())
  trusting.metadata.check_closed()
  trusting.retracted.check_closed()
  whole = trusting.body()

  // An element in the quotation is neither around nor before one above it, so it casts no doubt.
  doubts = Doubts.of(page.sheet.hiding_selectors, page.tokens[..trusting.own_tokens])
  if doubts.is_empty() { return Converted { whole, certain: whole } }
  var doubting = Converter.run(page, doubts)
  Converted { whole, certain: doubting.body() }
}

// In both, the lines of a quoted element begin with ">". `source` stops at a quotation that runs to
// the end, and `shown` has the line that begins it.
pub data Unquoted { source: Text, shown: Text }

pub fn without_quotations(source: Str) -> Unquoted {
  page = Page.parse(source)
  converter = Converter.run(page, Doubts.none())

  var tokenizer = html.tokenizer(source), quoted = Region {}, own = "", start = 0
  for token in page.tokens[..converter.own_tokens] {
    _ = tokenizer.next()
    piece = source[start..tokenizer.position]
    own.add(if quoted.is_open() { piece.replace("\n", "\n>") } else { piece })
    start = tokenizer.position
    if token is :start(tag) { quoted.enter(tag, is_quoting_tag(tag)) }
    if token is :end(name) { quoted.leave(name) }
  }

  match page.tokens.get(converter.own_tokens) {
    none => own.add(source[start..])  // A tag that's cut short is no token.
    some(:text(words)) => {
      // Preformatted text may have lines above the one that begins the quotation.
      above = quotation.own_lines(words)
      if above.size < words.lines().size { own.add(above.join("\n")) }
    }
    else => {}
  }

  // With no end tag, there's no telling what's quoted.
  Unquoted { source: if quoted.is_open() { source } else { own }, shown: converter.writer.text }
}
