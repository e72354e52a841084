// A notice's body, as it's handed to the parser.
import ./heading { LaidOut }

// The text, and what its HTML says beside that (see html_text.stet). Lines count from 0.
pub data Body {
  text: Text = "",
  headings: List<LaidOut> = [],       // in order, even if they aren't lines of the text
  hidden_for_ttl: Set<Size> = Set(),  // the lines that mustn't be read as TTL lines
}
