// Writes a page's text in the lines that its tags make, and those of its styles that are trusted.
import html
import html/appearance { Style }
import ./html_gap { Gap }
import ./html_region { Region }
import ./quotation

// A line's retracted words are written above it as a quoted line, since they may name the domain
// that the next records are for.
pub type Lines {
  pub readonly text: Text = "",
  pub readonly count: Size = 0,
  pub readonly hidden_for_ttl: Set<Size> = Set(),
  pub readonly is_in_earlier_message: Bool = false,
  line: Text = "",
  retracted: Text = "",
  preformatted: Region = Region.new(),
  styled_blocks: Region = Region.new(),  // inline elements that a style puts on lines of their own
  is_hidden_for_ttl: Bool = false,       // the line that's being written
}

pub fn Lines.new() -> Lines { Lines {} }

pub fn Lines.start(edit self, tag: html.Tag, style: Style) {
  gap = gap_at(tag.name)
  is_styled_block = gap is :joined and style.is_block and not html.is_void(tag.name)
  @separate(if is_styled_block { :new_line } else { gap })
  @styled_blocks.enter(tag, is_styled_block)
  @preformatted.enter(tag, style.keeps_line_breaks else (tag.name == "pre"))
}

pub fn Lines.end(edit self, name: Str) {
  @separate(if @styled_blocks.ends_at(name) { :new_line } else { gap_at(name) })
  @styled_blocks.leave(name)
  @preformatted.leave(name)
}

// `words` has no line break.
pub fn Lines.add(edit self, words: Str, is_retracted: Bool) {
  if is_retracted { @retracted.add(words) } else { @line.add(words) }
}

// This is for a line break in the source.
pub fn Lines.add_line_break(edit self, is_retracted: Bool) {
  if @preformatted.is_open() { @end_line() } else { @add(" ", is_retracted) }
}

pub fn Lines.hide_line_for_ttl(edit self) { @is_hidden_for_ttl = true }

pub fn Lines.end_line(edit self) {
  if not @retracted.is_blank() { @write("> {@retracted}") }
  if replace(edit @is_hidden_for_ttl, false) { @hidden_for_ttl.add(@count) }
  @write(@line)
  if quotation.begins_earlier_message(@line) { @is_in_earlier_message = true }
  @retracted.clear()
  @line.clear()
}

fn Lines.write(edit self, line: Str) {
  @text.add("{line}\n")
  @count += 1
}

fn Lines.separate(edit self, gap: Gap) {
  match gap {
    :joined => {}
    :space => {
      @line.push(' ')
      @retracted.push(' ')
    }
    :new_line => @end_line()
  }
}

// What stands for an element's start or end. A table's row becomes one line.
fn gap_at(tag: Str) -> Gap {
  if tag is "td" | "th" | "dd" { return :space }
  if appearance.separates_words(tag) { :new_line } else { :joined }
}
