// Reads a notice's HTML. How a page shows depends on the mail program and the screen, so it's read
// in several ways. They differ because a record, a heading and a TTL go wrong in different ways.
//
// There are two kinds of line.
// - Records and TTL lines are read from `Lines`, which go mostly by tags. A style that only might
//   apply mustn't part a label from its value.
// - A heading is one of those, or any line that `Layout` finds that the styles may show. A heading
//   that's missed would let a removed record count as held.
//
// There are three degrees of hidden text.
// - Retracted text is plainly quoted, struck out or hidden, as `is_retracted` tells. It gives no
//   record, heading or TTL.
// - Doubted text is what any rule of the style sheet might strike out or hide, as `Doubts` tells.
//   The trusting reading keeps it, and the doubting one retracts it. A heading or a TTL line counts
//   if it's in either. A record that's wrongly kept or wrongly dropped could each pass a step, so
//   the notice is rejected unless both list the same (see `listing.merge`).
// - Text is hidden for TTL if a style strikes it out or hides it on every screen, and no other may
//   undo that, as `Layout` tells. Its line is no TTL line in either reading, which spares a false
//   warning. This decides nothing about records or headings.
//
// One more reading, `read_for_run_in`, serves only the search for a message that ran into this one.
import html
import html/appearance { Style }
import ./body { Body }
import ./css_declared { strikes_or_hides }
import ./css_doubts { Doubts }
import ./css_sheet { Sheet }
import ./html_layout { Layout }
import ./html_lines { Lines }
import ./html_region { Region }
import ./quotation

// The two are the same if no text is doubted.
pub data Readings { trusting: Body, doubting: Body }

// Fails if an element that's left out has no end tag.
pub fn read_page(source: Str) -> Readings {
  page = Page.parse(source)
  var reader = Reader.run(page, Doubts.none())
  reader.metadata.check_closed()
  reader.retracted.check_closed()
  trusting = reader.body()

  // An element in an earlier message is neither around nor before one above, so it casts no doubt.
  doubts = Doubts.of(page.sheet.hiding_selectors, page.tokens[..reader.own_tokens])
  if doubts.is_empty() { return Readings { trusting, doubting: trusting } }
  var doubter = Reader.run(page, doubts)
  Readings { trusting, doubting: doubter.body() }
}

// `style` is the element's own, with the sheet's rules that strike out one of its classes.
fn is_retracted(tag: html.Tag, style: Style) -> Bool {
  is_quoting_tag(tag) or tag.name is "del" | "s" | "strike" or strikes_or_hides(style)
}

fn is_quoting_tag(tag: html.Tag) -> Bool { tag.name is "blockquote" | "q" }

// The text in these elements isn't part of what the notice says.
fn is_metadata(tag: html.Tag) -> Bool { tag.name is "script" | "style" | "title" | "template" }

data Page { tokens: List<html.Token>, sheet: Sheet }

fn Page.parse(source: Str) -> Page {
  tokens = html.tokens(source)
  Page { sheet: Sheet.of(tokens), tokens }
}

// Makes one reading of a page.
type Reader {
  layout: Layout,
  lines: Lines = Lines.new(),
  metadata: Region = Region.new(),
  retracted: Region = Region.new(),
  own_tokens: Size = 0,  // how many come before any earlier message
}

// What `doubts` covers is retracted too.
fn Reader.run(page: Page, doubts: Doubts) -> Reader {
  var reader = Reader { layout: Layout.new(page.sheet.cascade) }
  for token in page.tokens {
    match token {
      :start(tag) => reader.start(tag, page.sheet.trusted_style(tag), doubts.covers(tag))
      :end(name) => reader.end(name)
      :text(words) => reader.add_text(words)
      :comment(_) => {}
    }

    if not reader.lines.is_in_earlier_message { reader.own_tokens += 1 }
  }

  reader.lines.end_line()
  reader
}

fn Reader.start(edit self, tag: html.Tag, style: Style, is_doubted: Bool) {
  @layout.start(tag, is_doubted)
  @lines.start(tag, style)
  @metadata.enter(tag, is_metadata(tag))
  @retracted.enter(tag, is_doubted or is_retracted(tag, style))
}

fn Reader.end(edit self, name: Str) {
  @layout.end(name)
  @lines.end(name)
  @metadata.leave(name)
  @retracted.leave(name)
}

fn Reader.add_text(edit self, words: Str) {
  if @metadata.is_open() { return }
  is_retracted = @retracted.is_open()
  for index, piece in words.split('\n').list() {
    if index > 0 {
      @lines.add_line_break(is_retracted)
      @layout.add_line_break()
    }

    @lines.add(piece, is_retracted)
    if is_retracted {
      @layout.add_retracted()
    } else {
      @layout.add_text(piece, @lines.count)
      if @layout.is_hidden_for_ttl() and not piece.is_blank() { @lines.hide_line_for_ttl() }
    }
  }
}

fn Reader.body(edit self) -> Body {
  Body { text: @lines.text, headings: @layout.headings(), hidden_for_ttl: @lines.hidden_for_ttl }
}

// A header that's appended to HTML has its lines only in the source, and one that's written in it
// has them only as it shows. In both, the lines inside a quoting tag begin with ">". `source` stops
// at an earlier message, and `shown` has the line that begins it.
pub data RunInTexts { source: Text, shown: Text }

pub fn read_for_run_in(source: Str) -> RunInTexts {
  page = Page.parse(source)
  reader = Reader.run(page, Doubts.none())

  var tokenizer = html.tokenizer(source), quoted = Region.new(), own = "", start = 0
  for token in page.tokens[..reader.own_tokens] {
    _ = tokenizer.next()
    piece = source[start..tokenizer.position]
    own.add(if quoted.is_open() { piece.replace("\n", "\n>") } else { piece })
    start = tokenizer.position
    if token is :start(tag) { quoted.enter(tag, is_quoting_tag(tag)) }
    if token is :end(name) { quoted.leave(name) }
  }

  match page.tokens.get(reader.own_tokens) {
    none => own.add(source[start..])  // A tag that's cut short is no token.
    some(:text(words)) => {
      // Preformatted text may have lines above the one that begins the earlier message.
      above = quotation.own_lines(words)
      if above.size < words.lines().size { own.add(above.join("\n")) }
    }
    else => {}
  }

  // With no end tag, there's no telling what's quoted.
  RunInTexts { source: if quoted.is_open() { source } else { own }, shown: reader.lines.text }
}
