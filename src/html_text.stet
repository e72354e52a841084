// Turns a notice that has only an HTML version into lines of text.
import html
import html/appearance { StyleSheet }

// An element that's left out has no end tag, so there's no telling which text is inside it.
pub data Unclosed { tag: Text }

// The text in these elements is unseen, quoted or struck out, so it confirms nothing.
fn is_left_out(tag: html.Tag, sheet: StyleSheet) -> Bool {
  if tag.name is "script" | "style" | "title" | "template" { return true }
  if tag.name is "blockquote" | "q" | "del" | "s" | "strike" { return true }

  from_sheet = sheet.style_for(tag.name, tag.get("class") else "")
  style = appearance.read_style(tag.get("style") else "", tag.get("hidden"), from_sheet)
  style.is_struck or style.is_invisible or style.is_displayed == false
}

// A style applies to the whole page, including what comes before it.
fn read_style_sheet(tokens: [html.Token]) -> StyleSheet {
  var css = "", is_in_style = false
  for token in tokens {
    match token {
      :start(tag) => is_in_style = tag.name == "style"
      :end(_) => is_in_style = false
      :text(rules) => if is_in_style { css.add(rules) }
      :comment(_) => {}
    }
  }

  var sheet = StyleSheet.new()
  sheet.add(css)
  sheet
}

// The elements that are being left out. Each lasts until its own end tag, so `depths` counts the
// open elements that have its name, from itself inward.
type LeftOut { depths: Map<Text, Int> = Map() }

fn LeftOut.enter(edit self, tag: html.Tag, sheet: StyleSheet) {
  if html.is_void(tag.name) or tag.foreign and tag.is_self_closing { return }
  if @depths.has(tag.name) or is_left_out(tag, sheet) { @depths.increment(tag.name) }
}

fn LeftOut.leave(edit self, name: Str) {
  depth = @depths.get(name) else return
  if depth > 1 { @depths[name] = depth - 1 } else { _ = @depths.swap_remove(name) }
}

// What stands for an element's start or end. A table's row becomes one line.
table separator(tag: Str) -> Str {
  "br" or "p" or "div" or "pre" or "hr" or "blockquote" => "\n"
  "table" or "tr" or "ul" or "ol" or "li" or "dl" or "dt" => "\n"
  "h1" or "h2" or "h3" or "h4" or "h5" or "h6" => "\n"
  "td" or "th" or "dd"                         => " "
  else                                         => ""
}

pub fn convert(source: Str) -> Text {
  tokens = html.tokens(source)
  sheet = read_style_sheet(tokens)

  var text = "", left_out = LeftOut {}, is_preformatted = false
  for token in tokens {
    match token {
      :start(tag) => {
        text.add(separator(tag.name))
        left_out.enter(tag, sheet)
        if tag.name == "pre" { is_preformatted = true }
      }
      :end(name) => {
        text.add(separator(name))
        left_out.leave(name)
        if name == "pre" { is_preformatted = false }
      }
      :text(words) => if left_out.depths.is_empty() {
        if is_preformatted { text.add(words) } else { text.add(words.replace("\n", " ")) }
      }
      :comment(_) => {}
    }
  }

  if left_out.depths.keys().first() is some(tag) { fail Unclosed { tag } }
  text
}
