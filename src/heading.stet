// A heading is a line that ends with a colon. Some of its words cast doubt on the records below.
import unicode
import ./quotation

// What a word in a heading says of the lines below.
pub type Sense = addition | past | request

pub fn sense_of(word: Str) -> Sense? {
  bare = unicode.trim_where(word, char => not unicode.is_letter(char) and not char.is_digit())
  match bare.lower_ascii() {
    "added" => :addition
    "removed" | "deleted" | "previous" | "old" => :past
    "requested" | "pending" | "failed" => :request
    else => none
  }
}

// What stands between two pieces of text, from the least to the most.
pub type Gap = joined | space | new_line

// A gap as it most likely shows, and the least and the most that it might be.
pub data Parting { least: Gap, likely: Gap, most: Gap }

pub fn Parting.exactly(gap: Gap) -> Parting { Parting { least: gap, likely: gap, most: gap } }

pub fn Parting.followed_by(self, next: Parting) -> Parting {
  Parting {
    least: larger(@least, next.least),
    likely: larger(@likely, next.likely),
    most: larger(@most, next.most),
  }
}

// It may also show as `other` does.
pub fn Parting.or_else(self, other: Parting) -> Parting {
  Parting { ..self, least: smaller(@least, other.least), most: larger(@most, other.most) }
}

// What's left of it at the edge of a box, whose own lines don't break the line that it's on.
pub fn Parting.softened(self) -> Parting {
  Parting { ..self, least: smaller(@least, :space), likely: smaller(@likely, :space) }
}

fn larger(one: Gap, other: Gap) -> Gap {
  if Int(one) < Int(other) { other } else { one }
}

fn smaller(one: Gap, other: Gap) -> Gap {
  if Int(one) < Int(other) { one } else { other }
}

// A heading that a page may show. It ends in `line` of the page's text, counting from 0.
pub data Heading { line: Size, text: Text, sense: Sense }

// Text with no space in it, which may be parted from the piece before.
data Piece { before: Parting, text: Text, line: Size }

// Finds the first heading of each sense, in any reading of the gaps between a page's words.
pub type Finder {
  pub readonly found: List<Heading> = [],
  pieces: List<Piece> = [],  // since the last gap that's surely a new line
}

pub fn Finder.new() -> Finder { Finder {} }

pub fn Finder.add(edit self, before: Parting, text: Str, line: Size) {
  if before.least is :new_line { @end_line() }
  if before.most is :joined and edit @pieces.last() is some(last) {
    last.text.add(text)
    last.line = line
  } else {
    @pieces.push(Piece { before, text, line })
  }
}

pub fn Finder.end_line(edit self) {
  var likely_start = 0, latest_start = 0, end = 0
  for first, piece in @pieces {
    if piece.before.likely is :new_line { likely_start = first }
    if piece.before.most is :new_line { latest_start = first }
    end = find_end(@pieces, max(end, first)) else break
    (last, sense) = find_word(@pieces, first, end) else continue
    start = if is_quoted(@pieces[likely_start]) { latest_start } else { likely_start }
    if is_quoted(@pieces[start]) or @found.any(heading => heading.sense == sense) { continue }

    text = quote(@pieces[start..=end], first - start, last - start)
    @found.push(Heading { line: @pieces[end].line, text, sense })
  }

  @pieces.clear()
}

fn is_quoted(first_in_line: Piece) -> Bool { quotation.is_quoted(first_in_line.text) }

// Returns the next piece that may end a heading.
fn find_end(pieces: [Piece], from: Size) -> Size? {
  for at in from..pieces.size {
    may_end_line = at + 1 == pieces.size or pieces[at + 1].before.most is :new_line
    if may_end_line and pieces[at].text.ends_with(":") { return at }
  }

  none
}

const max_word_pieces = 9  // one for each letter of "requested"

// Returns the last piece of a heading's word that may begin at `first`, and its sense.
fn find_word(pieces: [Piece], first: Size, end: Size) -> (Size, Sense)? {
  var word = ""
  for last in first..min(first + max_word_pieces, end + 1) {
    if last > first and pieces[last].before.least is not :joined { break }
    word.add(pieces[last].text)
    if sense_of(word) is some(sense) { return (last, sense) }
  }

  none
}

// Writes a line as it most likely shows, given that the pieces `first` to `last` are a word.
fn quote(pieces: [Piece], first: Int, last: Int) -> Text {
  var text = ""
  for at, piece in pieces {
    is_in_word = first < at <= last
    is_apart = piece.before.likely is not :joined or at == first or at == last + 1
    clings = piece.before.least is :joined
      and (text.ends_with("(") or piece.text[0] is ':' | ',' | '.' | ';' | ')')
    if at > 0 and is_apart and not is_in_word and not clings { text.push(' ') }
    text.add(piece.text)
  }

  text
}
