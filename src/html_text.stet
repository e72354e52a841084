// Turns a notice that has only an HTML version into lines of text.
import html
import html/appearance { StyleSheet }

// An element that's left out has no end tag, so there's no telling which text is inside it.
pub data Unclosed { tag: Text }

// The text in these elements isn't part of what the notice says.
fn is_metadata(tag: html.Tag) -> Bool { tag.name is "script" | "style" | "title" | "template" }

// The text in these elements is quoted, struck out or hidden, so it confirms nothing.
fn is_retracted(tag: html.Tag, sheet: StyleSheet) -> Bool {
  if tag.name is "blockquote" | "q" | "del" | "s" | "strike" { return true }

  from_sheet = sheet.style_for(tag.name, tag.get("class") else "")
  style = appearance.read_style(tag.get("style") else "", tag.get("hidden"), from_sheet)
  style.is_struck or style.is_invisible or style.is_displayed == false
}

// A style applies to the whole page, including what comes before it.
fn read_style_sheet(tokens: [html.Token]) -> StyleSheet {
  var css = "", is_in_style = false
  for token in tokens {
    match token {
      :start(tag) => is_in_style = tag.name == "style"
      :end(_) => is_in_style = false
      :text(rules) => if is_in_style { css.add(rules) }
      :comment(_) => {}
    }
  }

  var sheet = StyleSheet.new()
  sheet.add(css)
  sheet
}

// The open elements of some kind. Each lasts until its own end tag, so `depths` counts the open
// elements that have its name, from itself inward.
type Region { depths: Map<Text, Int> = Map() }

fn Region.enter(edit self, tag: html.Tag, is_of_kind: Bool) {
  if html.is_void(tag.name) or tag.foreign and tag.is_self_closing { return }
  if is_of_kind or @depths.has(tag.name) { @depths.increment(tag.name) }
}

fn Region.leave(edit self, name: Str) {
  depth = @depths.get(name) else return
  if depth > 1 { @depths[name] = depth - 1 } else { _ = @depths.swap_remove(name) }
}

fn Region.is_open(self) -> Bool { not @depths.is_empty() }

fn Region.check_closed(self) {
  if @depths.keys().first() is some(tag) { fail Unclosed { tag } }
}

// A line's retracted words are written above it as a quotation, since they may name the domain that
// the next records are for.
type Writer { text: Text = "", line: Text = "", retracted: Text = "" }

fn Writer.add(edit self, words: Str, is_retracted: Bool) {
  for index, piece in words.split('\n').list() {
    if index > 0 { @end_line() }
    if is_retracted { @retracted.add(piece) } else { @line.add(piece) }
  }
}

fn Writer.separate(edit self, gap: Gap) {
  match gap {
    :joined => {}
    :space => {
      @line.push(' ')
      @retracted.push(' ')
    }
    :new_line => @end_line()
  }
}

fn Writer.end_line(edit self) {
  if not @retracted.is_blank() { @text.add("> {@retracted}\n") }
  @text.add("{@line}\n")
  @retracted.clear()
  @line.clear()
}

type Gap = joined | space | new_line

// What stands for an element's start or end. A table's row becomes one line.
table gap_at(tag: Str) -> Gap {
  "br" or "p" or "div" or "pre" or "hr" or "blockquote" => :new_line
  "table" or "tr" or "ul" or "ol" or "li" or "dl" or "dt" => :new_line
  "h1" or "h2" or "h3" or "h4" or "h5" or "h6" => :new_line
  "td" or "th" or "dd"                         => :space
  else                                         => :joined
}

pub fn convert(source: Str) -> Text {
  tokens = html.tokens(source)
  sheet = read_style_sheet(tokens)

  var writer = Writer {}, metadata = Region {}, retracted = Region {}, is_preformatted = false
  for token in tokens {
    match token {
      :start(tag) => {
        writer.separate(gap_at(tag.name))
        metadata.enter(tag, is_metadata(tag))
        retracted.enter(tag, is_retracted(tag, sheet))
        if tag.name == "pre" { is_preformatted = true }
      }
      :end(name) => {
        writer.separate(gap_at(name))
        metadata.leave(name)
        retracted.leave(name)
        if name == "pre" { is_preformatted = false }
      }
      :text(words) => if not metadata.is_open() {
        shown = if is_preformatted { words } else { words.replace("\n", " ") }
        writer.add(shown, retracted.is_open())
      }
      :comment(_) => {}
    }
  }

  metadata.check_closed()
  retracted.check_closed()
  writer.end_line()
  writer.text
}
