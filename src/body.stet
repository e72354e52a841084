// A notice's body, as it's handed to the parser.
import ./heading { LaidOut }

// The text, and what its HTML says beside that. Lines count from 0.
pub data Body {
  text: Text = "",
  headings: List<LaidOut> = [],     // in order, even if they aren't lines of the text
  hidden_lines: Set<Size> = Set(),  // where a style sheet surely strikes out or hides something
}
