// Lays out pages by hand, in every way that they might show, and looks for headings in the result.
import ./notice { read_mail }
import ./sample_notice { multipart, reading_below }
import ./samples { record_of }

type Between = nothing | space | line

const sheet = """
  <style>
    .spaced \{ margin-left: 4px } .inline \{ display: inline } .gone \{ display: none }
    #lines \{ white-space: pre-line } section i \{ display: block } .footer u \{ display: block }
    @media (max-width: 600px) \{ .narrow \{ display: block } }
  </style>
  """

// What's on either side of an element. `other` is a second reading: one that's just as likely if
// `is_unclear`, or else how the tags look without their styles.
table Wrapper   | start: Str                          | end: Str | shown: Between | other: Between | is_unclear: Bool {
  bare          | ""                                  | ""       | :nothing       | :nothing       | false
  bold          | "<b style='color: red'>"            | "</b>"   | :nothing       | :nothing       | false
  padded        | "<b style='padding-inline: 4px'>"   | "</b>"   | :space         | :nothing       | true
  spaced        | "<b class=spaced>"                  | "</b>"   | :space         | :nothing       | true
  box           | "<b style='display: inline-block'>" | "</b>"   | :nothing       | :space         | true
  floating      | "<b style='float: left'>"           | "</b>"   | :nothing       | :space         | true
  block         | "<div>"                             | "</div>" | :line          | :line          | false
  definition    | "<dd>"                              | "</dd>"  | :line          | :space         | false
  styled_block  | "<b style='display: block'>"        | "</b>"   | :line          | :line          | false
  styled_cell   | "<b style='display: table-cell'>"   | "</b>"   | :space         | :nothing       | false
  inline        | "<div style='display: inline'>"     | "</div>" | :nothing       | :line          | false
  inline_class  | "<div class=inline>"                | "</div>" | :nothing       | :line          | true
  narrow        | "<b class=narrow>"                  | "</b>"   | :nothing       | :line          | true
  descendant    | "<i>"                               | "</i>"   | :line          | :nothing       | true
  no_descendant | "<u>"                               | "</u>"   | :nothing       | :nothing       | false
  variable      | "<b style='display: var(--d)'>"     | "</b>"   | :nothing       | :line          | true
}

table Joint    | markup: Str                           | shown: Between | other: Between | is_unclear: Bool {
  nothing      | ""                                    | :nothing       | :nothing       | false
  space        | " "                                   | :space         | :space         | false
  source_line  | "\n"                                  | :space         | :space         | false
  soft_hyphen  | "&shy;"                               | :nothing       | :nothing       | false
  picture      | "<img src=a.png>"                     | :space         | :nothing       | true
  line_break   | "<br>"                                | :line          | :line          | false
  hidden_break | "<br style='display: none'>"          | :nothing       | :line          | false
  class_break  | "<br class=gone>"                     | :nothing       | :line          | true
  hidden_block | "<div hidden><p>x</p></div>"          | :nothing       | :line          | false
  invisible    | "<b style='visibility: hidden'>x</b>" | :space         | :nothing       | true
  kept_line    | "<b id=lines>\n</b>"                  | :line          | :space         | true
  stray_end    | "</li>"                               | :nothing       | :line          | false
}

table Words     | text: Str {
  start         | "Re"
  rest          | "moved"
  removed       | "Removed"
  removed_label | "Removed:"
  added         | "Added"
  label         | "records:"
  colon         | ":"
  reference     | "Ref 5"
}

data Piece { joint: Joint, wrapper: Wrapper, words: Words }
type Pieces = List<Piece> where 1 <= it.size <= 4

// With `is_lenient`, it's also all from the least that any reading has to the most.
fn readings(shown: Between, other: Between, is_unclear: Bool, is_lenient: Bool) -> List<Int> {
  (one, two) = (Int(shown), Int(other))
  if is_lenient { return [min(one, two), (one + two) / 2, max(one, two)] }
  if is_unclear { [one, two] } else { [one] }
}

fn layouts(pieces: [Piece], is_lenient: Bool) -> List<Text> {
  var texts: List<Text> = [""], before = Wrapper.bare
  for Piece { joint, wrapper, words } in pieces {
    var partings = Set<Int>()
    for first in readings(before.shown, before.other, before.is_unclear, is_lenient) {
      for second in readings(joint.shown, joint.other, joint.is_unclear, is_lenient) {
        for third in readings(wrapper.shown, wrapper.other, wrapper.is_unclear, is_lenient) {
          partings.add(max(first, max(second, third)))
        }
      }
    }

    // What follows a float may go beside it.
    if is_lenient and before is :floating { partings.add(Int(Between.space)) }
    texts = texts.flat_map(text => partings.map(at => text + ["", " ", "\n"][at] + words.text))
    before = wrapper
  }

  texts
}

fn has_heading(layouts: [Text], word: Str) -> Bool {
  layouts.any(text => text.lines().any(line => {
    line.ends_with(":") and line.words().any(each => each.trim_chars(":") == word)
  }))
}

test "a heading counts if the page may show it, and doesn't if no reading has it" (pieces: Pieces) {
  markup = pieces.map(Piece { joint, wrapper, words } => {
    "{joint.markup}{wrapper.start}{words.text}{wrapper.end}"
  })

  page = "{sheet}<section>{markup.join("")}</section><p class=footer>Regards</p>"
  (shown, conceivable) = (layouts(pieces, false), layouts(pieces, true))
  match reading_below(page) {
    :unreadable(problem) => {
      expect problem is :bad_text(:record_below_heading(_)) and has_heading(conceivable, "Removed")
    }
    :readable(found) => {
      expect not has_heading(shown, "Removed")
      if found.listings.get("a.test")?.is_partial == true {
        expect has_heading(conceivable, "Added")
      } else {
        expect not has_heading(shown, "Added")
      }
    }
  }
}

// Two items, and whether they may be side by side, or one above the other.
table Pair        | markup: Str                                         | may_share_line: Bool                     | may_stack: Bool {
  flex            | "<div style='display: flex'><div>ONE</div><b>TWO</b></div>" | true                             | false
  flex_text       | "<div style='display: inline-flex'><b>ONE</b>TWO</div>" | true                                 | false
  flex_rule       | "<style>nav \{ display: flex }</style><nav><p>ONE<p>TWO</nav>" | true                          | true
  column          | "<p style='display: flex; flex-direction: column'><b>ONE</b><b>TWO</b></p>" | false            | true
  wrapping        | "<p style='display: flex; flex-flow: row wrap'><b>ONE</b><b>TWO</b></p>" | true                | true
  grid            | "<p style='display: grid'><b>ONE</b><b>TWO</b></p>" | true                                     | true
  cells           | "<table><tr><td>ONE<td>TWO</table>"                 | true                                     | false
  paragraph_cells | "<table><tr><td><p>ONE</p></td><td><p>TWO</p></td></tr></table>" | true                        | true
  narrow_cells    | "{sheet}<table><tr><td class=narrow>ONE<td>TWO</table>" | true                                 | true
  spacer_cell     | "{sheet}<table><tr><td>ONE<td class=gone></td><td>TWO</table>" | true                          | false
  rows            | "<table><tr><td>ONE<tr><td>TWO</table>"             | false                                    | true
  inner_rows      | "<table><td><table><tr><th>ONE<tr><th>TWO</table></table>" | false                             | true
  items           | "<ul><li>ONE<li>TWO</ul>"                           | false                                    | true
  inline_items    | "<ul><li style='display: inline'>ONE <li style='display: inline'>TWO</ul>" | true              | false
  floats          | "<div style='float: left'>ONE</div><div>TWO</div>"  | true                                     | true
  full_boxes      | "<p><b style='display: inline-block; width: 100%'>ONE</b>TWO</p>" | true                       | true
  margins         | "<style>p \{ margin: 4px }</style><p>ONE</p><p>TWO</p>" | false                                | true
  body_rule       | "<style>body \{ white-space: pre }</style>ONE\nTWO" | true                                     | true
  overridden      | "<style>p \{ white-space: pre }</style><p style='white-space: normal'>ONE\nTWO</p>" | true     | false
  important       | "<style>b \{ display: block !important }</style><b style='display: inline'>ONE</b> TWO" | true | true
}

test "two items make a heading if they may share a line, and the first if it may end one" {
  pair = each(Pair.all)
  together = pair.markup.replace("ONE", "Removed").replace("TWO", "records:")
  if pair.may_share_line {
    expect reading_below(together) is :unreadable(:bad_text(:record_below_heading(heading)))
      and heading.words().list() == ["Removed", "records:"]
  } else {
    expect reading_below(together) is :readable(_)
  }

  // Tags alone may stack the items too, as those of the first and the inline items do.
  labeled = pair.markup.replace("ONE", "Requested by:").replace("TWO", "Ann")
  if pair.may_stack or pair is :flex | :inline_items {
    expect reading_below(labeled) == :unreadable(:bad_text(:record_below_heading("Requested by:")))
  } else {
    expect reading_below(labeled) is :readable(_)
  }
}

test "a heading is quoted from the start of the line that it most likely shows in" {
  (page, quoted) = each(
    ("<style>p \{ white-space: pre }</style><p>Hello\nOld keys:\nRef 5</p>", "Old keys:"),
    ("{sheet}<div>These are <div class=inline>old keys:</div></div>", "These are old keys:"),
    ("{sheet}<p>&gt; Hello <b class=narrow>Old keys:</b></p>", "Old keys:"),
    ("{sheet}<p>Keys\n  (<b class=spaced>old</b>)<br hidden>:</p>", "Keys (old):"),
    ("<dl><dd>Old <br hidden>keys:</dd><dd>Ref 5</dd></dl><p>Pending:</p>", "Old keys:"),
  )
  expect reading_below(page) == :unreadable(:bad_text(:record_below_heading(quoted)))
}

test "a heading counts even if its quotation doesn't show where its word ends" {
  expect reading_below("<p><b style='float: left'>Removed</b>:now :</p>") is :unreadable(_)
}

test "a heading that a style makes isn't one if it's quoted, struck out or hidden" {
  heading = "<b style='margin: 4px'>Removed</b>records:"
  page = each(
    "<p>&gt; {heading}</p>",
    "<blockquote>{heading}</blockquote>",
    "<p><s>{heading}</s></p>",
    "<p hidden>{heading}</p>",
  )
  expect reading_below(page) is :readable(_)
}

test "a heading is above just the records below it, in any part of the body" {
  (heading, entry) = ("<dl><dd>Added:<dd>Ref 5</dl>", "IN DS {record_of(:first)}")
  parts: List<Text> = [
    "\nHello\n\na.test. {entry}",
    "Content-Type: text/html\n\n<p><s>x</s>b.test. {entry}</p>{heading}c.test. {entry}",
    "\nd.test. {entry}",
  ]
  expect read_mail(multipart("mixed", parts)).reading is :readable(found)
    and found.listings.values().map(listing => listing.is_partial) == [false, false, true, true]
}

test "a style that may part a label from its value doesn't stop them from being read" {
  cell = "<td style='display: block'>"
  page = "<table><tr>{cell}Domain:{cell}b.test</table><dl><dd>DS:<dd>none</dl>"
  expect reading_below(page) is :readable(found) and found.listings.has("b.test")
}
