// Turns a notice that has only an HTML version into lines of text.
import html
import html/appearance { Style, StyleSheet }
import ./css_doubts { Doubts }
import ./notice_text

// An element that's left out has no end tag, so there's no telling which text is inside it.
pub data Unclosed { tag: Text }

// The text in these elements isn't part of what the notice says.
fn is_metadata(tag: html.Tag) -> Bool { tag.name is "script" | "style" | "title" | "template" }

// The text in these elements is quoted, struck out or hidden, so it confirms nothing.
fn is_retracted(tag: html.Tag, style: Style) -> Bool {
  is_quotation(tag) or tag.name is "del" | "s" | "strike" or css_doubts.retracts(style)
}

fn is_quotation(tag: html.Tag) -> Bool { tag.name is "blockquote" | "q" }

fn style_of(tag: html.Tag, sheet: StyleSheet) -> Style {
  from_sheet = sheet.style_for(tag.name, tag.get("class") else "")
  appearance.read_style(tag.get("style") else "", tag.get("hidden"), from_sheet)
}

// A style applies to the whole page, including what comes before it.
fn read_css(tokens: [html.Token]) -> Text {
  var css = "", is_in_style = false
  for token in tokens {
    match token {
      :start(tag) => is_in_style = tag.name == "style"
      :end(_) => is_in_style = false
      :text(rules) => if is_in_style { css.add(rules) }
      :comment(_) => {}
    }
  }

  css
}

// The open elements of some kind. Each lasts until its own end tag, so `depths` counts the open
// elements that have its name, from itself inward.
type Region { depths: Map<Text, Int> = Map() }

fn Region.enter(edit self, tag: html.Tag, is_of_kind: Bool) {
  if html.is_void(tag.name) or tag.foreign and tag.is_self_closing { return }
  if is_of_kind or @depths.has(tag.name) { @depths.increment(tag.name) }
}

fn Region.leave(edit self, name: Str) {
  depth = @depths.get(name) else return
  if depth > 1 { @depths[name] = depth - 1 } else { _ = @depths.swap_remove(name) }
}

fn Region.is_open(self) -> Bool { not @depths.is_empty() }

fn Region.ends_at(self, name: Str) -> Bool { @depths.get(name) == 1 }

fn Region.check_closed(self) {
  if @depths.keys().first() is some(tag) { fail Unclosed { tag } }
}

// A line's retracted words are written above it as a quotation, since they may name the domain that
// the next records are for.
type Writer {
  text: Text = "",
  line: Text = "",
  retracted: Text = "",
  is_in_quotation: Bool = false,
}

fn Writer.add(edit self, words: Str, is_retracted: Bool) {
  for index, piece in words.split('\n').list() {
    if index > 0 { @end_line() }
    if is_retracted { @retracted.add(piece) } else { @line.add(piece) }
  }
}

fn Writer.separate(edit self, gap: Gap) {
  match gap {
    :joined => {}
    :space => {
      @line.push(' ')
      @retracted.push(' ')
    }
    :new_line => @end_line()
  }
}

fn Writer.end_line(edit self) {
  if not @retracted.is_blank() { @text.add("> {@retracted}\n") }
  @text.add("{@line}\n")
  if notice_text.begins_quotation(@line) { @is_in_quotation = true }
  @retracted.clear()
  @line.clear()
}

type Gap = joined | space | new_line

// What stands for an element's start or end. A table's row becomes one line.
fn gap_at(tag: Str) -> Gap {
  if tag is "td" | "th" | "dd" { return :space }
  if appearance.separates_words(tag) { :new_line } else { :joined }
}

type Converter {
  writer: Writer = Writer {},
  metadata: Region = Region {},
  retracted: Region = Region {},
  preformatted: Region = Region {},
  styled_blocks: Region = Region {},  // inline elements that a style puts on lines of their own
  own_tokens: Size = 0,               // how many come before any quotation that runs to the end
}

fn Converter.start(edit self, tag: html.Tag, style: Style, is_doubted: Bool) {
  gap = gap_at(tag.name)
  is_styled_block = gap is :joined and style.is_block and not html.is_void(tag.name)
  @writer.separate(if is_styled_block { :new_line } else { gap })
  @styled_blocks.enter(tag, is_styled_block)
  @metadata.enter(tag, is_metadata(tag))
  @retracted.enter(tag, is_doubted or is_retracted(tag, style))
  @preformatted.enter(tag, style.keeps_line_breaks else (tag.name == "pre"))
}

fn Converter.end(edit self, name: Str) {
  @writer.separate(if @styled_blocks.ends_at(name) { :new_line } else { gap_at(name) })
  @styled_blocks.leave(name)
  @metadata.leave(name)
  @retracted.leave(name)
  @preformatted.leave(name)
}

fn Converter.add_text(edit self, words: Str) {
  if @metadata.is_open() { return }
  shown = if @preformatted.is_open() { words } else { words.replace("\n", " ") }
  @writer.add(shown, @retracted.is_open())
}

fn Converter.run(tokens: [html.Token], sheet: StyleSheet, doubts: Doubts) -> Converter {
  var converter = Converter {}
  for token in tokens {
    match token {
      :start(tag) => converter.start(tag, style_of(tag, sheet), doubts.covers(tag))
      :end(name) => converter.end(name)
      :text(words) => converter.add_text(words)
      :comment(_) => {}
    }

    if not converter.writer.is_in_quotation { converter.own_tokens += 1 }
  }

  converter.writer.end_line()
  converter
}

// `certain` is `text`, but treats all that a style sheet might retract as retracted.
pub data Converted { text: Text, certain: Text }

pub fn convert(source: Str) -> Converted {
  tokens = html.tokens(source)
  css = read_css(tokens)
  var sheet = StyleSheet.new()
  sheet.add(css)

  trusting = Converter.run(tokens, sheet, Doubts.none())
  trusting.metadata.check_closed()
  trusting.retracted.check_closed()
  text = trusting.writer.text

  // An element in the quotation is neither around nor before one above it, so it casts no doubt.
  doubts = Doubts.of(css, tokens[..trusting.own_tokens])
  certain = if doubts.is_empty() { text } else { Converter.run(tokens, sheet, doubts).writer.text }
  Converted { text, certain }
}

// In both, the lines of a quoted element begin with ">". `source` stops at a quotation that runs to
// the end, and `shown` has the line that begins it.
pub data Unquoted { source: Text, shown: Text }

pub fn without_quotations(source: Str) -> Unquoted {
  tokens = html.tokens(source)
  var sheet = StyleSheet.new()
  sheet.add(read_css(tokens))
  converter = Converter.run(tokens, sheet, Doubts.none())

  var page = html.tokenizer(source), quoted = Region {}, own = "", start = 0
  for token in tokens[..converter.own_tokens] {
    _ = page.next()
    piece = source[start..page.position]
    own.add(if quoted.is_open() { piece.replace("\n", "\n>") } else { piece })
    start = page.position
    if token is :start(tag) { quoted.enter(tag, is_quotation(tag)) }
    if token is :end(name) { quoted.leave(name) }
  }

  // A tag that's cut short is no token.
  if converter.own_tokens == tokens.size { own.add(source[start..]) }

  // With no end tag, there's no telling what's quoted.
  Unquoted { source: if quoted.is_open() { source } else { own }, shown: converter.writer.text }
}
