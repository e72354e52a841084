# Notes

## Open questions
None.

## Rules that must always hold
README.md's limits list the known cases in which the program falls short of a rule on this page.
1. A step is flagged exactly when, for one of its needs, it came before the matching confirmation
   plus the parent's TTL, or no confirmation matches. Only `--only` leaves a step out, along with
   its whole domain.
2. A step never passes unless, by the accepted notices, each record that it needs was held, and each
   that it needs removed (for `all`, every record) can't have been, at the step and for the whole
   TTL before it.
3. Every need that a step's line states, in the log's form or the report's, is checked, or the run
   stops.
4. A domain's history holds just what the accepted notices confirmed, whatever their order in the
   mailbox. It's in order of confirmation time, and no two of its entries overlap.
5. A notice that names an unknown domain or an unreadable record is rejected, though what it only
   quotes doesn't count as named. A message that's rejected for any reason, including damage or a
   heading, is reported, and no part of it changes any domain's history.
6. None of these ever enters a history, from plain text or from HTML:
   - a record below a heading that says `removed`, `deleted`, `previous`, `old`, `requested`,
     `pending` or `failed`
   - a `DS: none` below a heading that says `requested`, `pending` or `failed`
   - a record in a quotation that begins with `Original Message` or `Forwarded message`
7. Whether a notice is partial matters only to removals. It never rejects the notice, or changes the
   printed history or the judging of a plain record.
8. The same mailbox, log and options always give the same report, and a domain's history, steps and
   warnings read exactly the same with `--only` as without it.

## Other rules

### The command and the report
- The word after `--only` is its name, even if it begins with a dash, as a name in the log may. The
  error for a bad name gives the first such name, as it was typed. A bad line in the log is reported
  ahead of it.
- Domains are reported in the log's order, and each one's steps in order of time.
- Control characters in the report are replaced, so that a mail can't forge a line.

### Names, records and the log
- Domain names in the log and in notices match in any case, with or without a final dot. An
  international name has to be in its `xn--` form.
- A record's algorithm is a number, its digest type is from 1 to 6, and its digest has that type's
  length. The log's TTL is from 0 to 2,147,483,647 seconds.
- A line of the log is bad if it has a CR inside it.
- An action states a need if it has `needs` and then `nothing`, two numbers, or `removal of` and
  either two numbers or the word `all`. Punctuation may come just before `needs`. Other uses, such
  as "needs removal of allowances", are just words.
- A step may state the same need twice, and it's then shown twice.

### The mailbox and damage
- The message in which a mail program keeps a folder's own data is skipped, and has no number,
  unless another message has run into it, or the file ends in the middle of it.
- A message has also been run into if its body has an mbox separator and a Date header, even with no
  Subject. That holds in a quotation too, where a line that ends like `From root` is taken for a
  separator. A message that ran into another isn't read or numbered.
- `Date:` and `Subject:` lines count in every version of the body, and before its first part. In
  HTML, they count as lines of the source, or as lines that `<br>` parts. A part that has a file
  name is an attachment, and what follows the last part is never in that part's quotation.
- A file that ends in CR alone doesn't end with a line break. A Content-Length that isn't just
  digits is passed over.
- If a message is damaged in several ways, the reason is the first of these: the file ends in it, it
  has `Date:` and `Subject:` lines, its MIME structure is broken, or it has a separator.

### A notice's text
- `Domain name:` and `DS record:` are labels too.
- A notice is rejected if it has two Date headers, two `Domain:` lines for one domain, a `Domain:`
  with no record, or both `DS: none` and a record. So is one with a label and its value on separate
  lines, as in a `<dl>`, with a line that's wrapped outside its digest, or whose plain version only
  says to see the HTML one.
- Another domain's name between a `Domain:` line and its records counts in any words, even quoted or
  struck out, but not in a link or an e-mail address. An unknown domain in the subject, or in prose
  that no `DS:` line follows, is passed over.
- Prose is taken to hold a record in another form if it has a record's fields in a row, a label such
  as `* DS:`, or 40 hex digits with only spaces and punctuation between them, of which 5 are
  letters. So a reference number that looks like a digest rejects its notice, unless it's in a link.
- A `TTL:` or `$TTL` line may end in a `;` comment. A `$TTL` in another form, such as `$TTL 1d`, is
  prose, so it doesn't end the one before.
- A notice that's rejected for a heading is reported with the first such heading, trimmed. A `;`
  comment can be a heading, though not for the record on its own line. Around a heading's words, all
  but letters and digits counts as punctuation, and characters that can't be seen are left out.
- An `Original Message` or `Forwarded message` line begins no quotation if it's itself quoted,
  struck out or hidden, so that a notice below a `<blockquote>` is read.

### HTML
- Quoted, struck-out and hidden text is passed over if its tag or its own `style` says so, or a
  style sheet's rule that strikes out a class, as in `.old` or `td.old`. A notice is rejected if
  such an element has no end tag.
- If any other rule might strike out or hide some text, the notice is read both with and without it.
  - It's rejected for its style sheet if the two list something else, as when that text is a record,
    a record's own TTL, or an `Original Message` or `Forwarded message` line above a record.
  - A heading in either counts. If it only shows without the text, a notice that it rejects is
    rejected for its style sheet, with no heading quoted.
  - A `TTL:` or `$TTL` line in either counts, unless a rule of just tags, classes and ids strikes it
    out or hides it on every screen, and no other style may undo that.
- Records and labels are read from the lines that the tags make. A heading may be one of those, or
  any line that the styles may show, with or without the style sheet. Floats and a flex box's items
  may share a line even if they hold paragraphs.
