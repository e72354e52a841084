// A heading is a line that ends with a colon, and isn't quoted. Some of its words say that the DS
// lines below it aren't just what the parent holds.
//
// It may be a line of the notice's text, or one that only shows once HTML is laid out. A `Finder`
// finds those of the second kind, and `Headings` takes in both, and says what's above each line.
import unicode
import ./html_gap { Parting }
import ./quotation
import ./visible

// What a word in a heading says of the lines below.
pub type Sense = addition | past | request

fn sense_of(word: Str) -> Sense? {
  bare = unicode.trim_where(word, char => not unicode.is_letter(char) and not char.is_digit())
  match bare.lower_ascii() {
    "added" => :addition
    "removed" | "deleted" | "previous" | "old" => :past
    "requested" | "pending" | "failed" => :request
    else => none
  }
}

// What the headings above a line say of it.
pub type Headings {
  pub readonly against_record: Text? = none,  // the first that rejects a notice with a record here
  pub readonly against_none: Text? = none,    // the first that rejects one with `DS: none` here
  pub readonly says_added: Bool = false,
  upcoming: [LaidOut],
}

pub fn Headings.new(laid_out: [LaidOut]) -> Headings { Headings { upcoming: laid_out } }

// Takes in the headings above the line at `index`. It's called for each line in turn.
pub fn Headings.move_to(edit self, lines: [Str], index: Size) {
  // A line of the text only counts from the next on, so "DS: … ; and pending:" spares its record.
  if index > 0 { @note_line(lines[index - 1]) }

  // A line's retracted words come just before it as a quoted line, which no heading ends in.
  line = lines[index]
  if quotation.is_quoted(line) { return }

  // A heading that's only part of this line may show above the rest of it, so it counts at once.
  while @upcoming.first() is some(heading) and heading.line <= index {
    if not heading.is_whole(line) { @note(heading.sense, heading.text) }
    @upcoming = @upcoming[1..]
  }
}

fn Headings.note_line(edit self, line: Str) {
  trimmed = unicode.trim_where(line, char => visible.is_blank(char))
  if not ends_heading(trimmed) or quotation.is_quoted(trimmed) { return }

  shown = visible.as_shown(trimmed)
  for word in unicode.words(shown) {
    if sense_of(word) is some(sense) { @note(sense, shown) }
  }
}

fn Headings.note(edit self, sense: Sense, heading: Str) {
  if sense is :past | :request and @against_record is none { @against_record = heading }
  if sense is :request and @against_none is none { @against_none = heading }
  if sense is :addition { @says_added = true }
}

fn ends_heading(text: Str) -> Bool { text.ends_with(":") }

// A heading that HTML may show. Its end was met when the text had `line` lines.
pub data LaidOut { line: Size, text: Text, sense: Sense }

// Whether it's all of this line, and the line is a heading of the same sense by itself.
fn LaidOut.is_whole(self, line: Str) -> Bool {
  shown = visible.as_shown(line)
  words = unicode.words(shown)
  words == unicode.words(@text) and words.any(word => sense_of(word) == @sense)
}

// Text with no space in it, which may be parted from the piece before.
data Piece { before: Parting, text: Text, line: Size }

// Finds the first heading of each sense, in any reading of the gaps between a page's words.
pub type Finder {
  pub readonly found: List<LaidOut> = [],
  pieces: List<Piece> = [],  // since the last gap that's surely a new line
}

pub fn Finder.new() -> Finder { Finder {} }

pub fn Finder.add(edit self, before: Parting, text: Str, line: Size) {
  if before.least is :new_line { @end_line() }
  if before.most is :joined and edit @pieces.last() is some(last) {
    last.text.add(text)
    last.line = line
  } else {
    @pieces.push(Piece { before, text, line })
  }
}

pub fn Finder.end_line(edit self) {
  var likely_start = 0, latest_start = 0, end = 0
  for first, piece in @pieces {
    if piece.before.likely is :new_line { likely_start = first }
    if piece.before.most is :new_line { latest_start = first }
    end = find_end(@pieces, max(end, first)) else break
    (last, sense) = find_word(@pieces, first, end) else continue
    start = if is_quoted(@pieces[likely_start]) { latest_start } else { likely_start }
    if is_quoted(@pieces[start]) or @found.any(heading => heading.sense == sense) { continue }

    text = quote(@pieces[start..=end], first - start, last - start)
    @found.push(LaidOut { line: @pieces[end].line, text, sense })
  }

  @pieces.clear()
}

fn is_quoted(first_in_line: Piece) -> Bool { quotation.is_quoted(first_in_line.text) }

// Returns the next piece that may end a heading.
fn find_end(pieces: [Piece], from: Size) -> Size? {
  for at in from..pieces.size {
    may_end_line = at + 1 == pieces.size or pieces[at + 1].before.most is :new_line
    if may_end_line and ends_heading(pieces[at].text) { return at }
  }

  none
}

const max_word_pieces = 9  // one for each letter of "requested"

// Returns the last piece of a heading's word that may begin at `first`, and its sense.
fn find_word(pieces: [Piece], first: Size, end: Size) -> (Size, Sense)? {
  var word = ""
  for last in first..min(first + max_word_pieces, end + 1) {
    if last > first and pieces[last].before.least is not :joined { break }
    word.add(pieces[last].text)
    if sense_of(word) is some(sense) { return (last, sense) }
  }

  none
}

// Writes a line as it most likely shows, given that the pieces `first` to `last` are a word.
fn quote(pieces: [Piece], first: Int, last: Int) -> Text {
  var text = ""
  for at, piece in pieces {
    is_in_word = first < at <= last
    is_apart = piece.before.likely is not :joined or at == first or at == last + 1
    clings = piece.before.least is :joined
      and (text.ends_with("(") or piece.text[0] is ':' | ',' | '.' | ';' | ')')
    if at > 0 and is_apart and not is_in_word and not clings { text.push(' ') }
    text.add(piece.text)
  }

  text
}
