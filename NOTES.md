# Notes

## Open questions
None.

## Rules that must always hold
1. A step is flagged exactly when, for one of its needs, it came before the matching confirmation
   plus the parent's TTL, or no confirmation matches. So a step with several needs passes exactly
   when each would pass alone. Only `--only` leaves a step out, along with its whole domain.
2. A step that needs a record never passes unless, by the accepted notices, the parent held that
   record for the whole TTL before it.
3. A domain's history is in order of confirmation time, and no two of its entries overlap.
4. A history holds just what the accepted notices confirmed, whatever their order in the mailbox.
5. A notice that names an unknown domain or an unreadable record is reported, and never changes any
   domain's history. What it only quotes doesn't count as named.
6. The same mailbox, log and options always give the same report.
7. No record below a heading that says `removed`, `deleted`, `previous`, `old`, `requested`,
   `pending` or `failed`, or in a quotation that begins with `Original Message` or `Forwarded
   message`, ever enters a history, in plain text or in HTML.
8. A rejected notice is reported, and changes no domain's history, not even with the records above
   its heading.
9. A step that needs a removal never passes if, by the accepted notices, the parent may have held
   that record (for `all`, any record) at the step or during the TTL before it.
10. No `DS: none` below a heading that says `requested`, `pending` or `failed` ever enters a
    history.
11. Whether a notice is partial matters only to removals. It never rejects the notice, or changes
    the printed history or the judging of a plain record.
12. A domain's history, steps and warnings read exactly the same with `--only` as without it.
13. A message that's rejected as damaged is reported, and changes no history.
14. Every need that a step's line states, in the log's form or the report's, is checked, or the run
    stops.

## Other rules
README.md's Limits list the known cases in which the program falls short of a rule here or above.
- A domain that `--only` leaves out is still known, so naming it doesn't reject a notice.
- With `--only`, every rejected notice is still shown and counted, since whose it is can't always be
  told.
- The word after `--only` is its name, even if it begins with a dash, as a name in the log may. The
  error for a bad name gives the first such name, as it was typed. A bad line in the log is reported
  ahead of it.
- The known domains and each one's parent TTL come from the operator's log. A longer TTL, in one
  of the forms that README.md gives, gets a warning, but the log's still decides.
- A `TTL:` or `$TTL` line may end in a `;` comment. A `$TTL` in another form, such as `$TTL 1d`, is
  prose, so it doesn't end the one before. A line that a style sheet only might strike out or hide
  still counts. It doesn't if a rule of just tags, classes and ids does so on every screen, and no
  other style may undo that.
- A step names the whole DS record that it needs, since key tags can collide. If the parent held
  that record at the step, the match is the notice since which it had held it without a break.
  Otherwise it's the next notice that lists the record.
- At an entry of the history, the parent may hold every record that any of the entry's notices
  lists. If one of them is partial, it may also hold all that it may at the entry before. A notice
  is partial for a domain if a heading above one of that domain's records says `added`.
- `DS: none` under a heading such as `Added:` or `Previous:` says that the parent holds nothing.
- A removal is an entry at which the parent can't hold a record that it may at the entry before. For
  `all`, it's one at which the parent may hold nothing, and that's the first entry or follows one at
  which it may hold something. The match is the latest removal at or before the step, unless that's
  undone by the time of the step. Otherwise it's the next one.
- A step that no confirmation matches is flagged. That includes one whose record was confirmed long
  before, but withdrawn again by the time of the step.
- If notices with the same date disagree, only the records that all of them list count as confirmed,
  only those that none lists can count as removed, and the disagreement is reported.
- The mailbox is trusted, whatever a message's sender or date, and even if it's marked as deleted.
- A rejected notice doesn't hold back its domain's steps, since it may change no history.
- The printed history takes a notice to list every DS record that the parent now holds for a domain,
  even if it's partial. So a record that a partial notice leaves out is neither held nor removed.
- A notice is rejected if a label and its value are on separate lines, as in a `<dl>`, if a line is
  wrapped outside its digest, or if its plain version only says to see the HTML one.
- `DS:` lines go to the `Domain:` line before them if their own domain is named only in a link, or
  not at all. An unknown domain in the subject, or in prose that no `DS:` line follows, is passed
  over.
- One bad line in the log stops the run with no report, so that no step goes unchecked. That
  includes a CR inside a line, and a step with a second need among its action's words: `needs` and
  then `nothing`, two numbers, or `removal of` and either two numbers or the word `all`. The words
  may be in any case, the numbers may follow `DS`, and punctuation may come just before `needs`.
  Other uses, such as "needs removal of allowances", are just words.
- A step may state the same need twice, and it's then shown twice.
- Domain names match in any case, with or without a final dot. An international name has to be in
  its `xn--` form.
- A record's algorithm is a number, its digest type is from 1 to 6, and its digest has that type's
  length. A TTL is from 0 to 2,147,483,647 seconds.
- A notice that repeats the same records at a later time gets its own entry in the history, but
  doesn't restart the wait.
- A notice is rejected if it has two Date headers, two `Domain:` lines for one domain, a `Domain:`
  with no record, or both `DS: none` and a record. `Domain name:` and `DS record:` are labels too.
- A notice is also rejected if another domain's name comes between a `Domain:` line and one of its
  `DS:` lines, in any words, even quoted or struck out. Links and e-mail addresses don't count, and
  nor do the lines whose labels README.md gives.
- Prose is taken to hold a record in another form if it has a record's fields in a row, a label such
  as `* DS:`, or 40 hex digits with only spaces and punctuation between them, of which 5 are
  letters. So a reference number that looks like a digest rejects its notice, unless it's in a link.
- In HTML, quoted, struck-out and hidden text is passed over, whether its tag or its own `style`
  says so, or a style sheet's rule that strikes out a class, as in `.old` or `td.old`. A notice is
  rejected if such an element has no end tag, or if any other rule might strike out or hide
  something that it lists. Text that's hidden by other means is read as if it were shown.
- A notice that's rejected for a heading is reported with the first such heading, trimmed. A `;`
  comment can be a heading, and so can a line that a style sheet only might hide. Around a heading's
  words, all but letters and digits counts as punctuation, and characters that can't be seen are
  left out.
- In HTML, a heading counts if the styles that may apply can show it, with or without the
  style sheet, or if the tags alone would. Cells, floats and a flex box's items may share a line
  even if they hold paragraphs. Records and labels are still read from the lines that the tags make.
- A notice is rejected for its style sheet, with no heading quoted, if the heading only shows once
  that has hidden some text.
- A notice is partial if it would be so either with or without the text that a style sheet might
  hide.
- An `Original Message` or `Forwarded message` line begins no quotation if it's itself quoted,
  struck out or hidden, so that a notice below a `<blockquote>` is still read.
- A notice is rejected if a style sheet might hide its `Original Message` or `Forwarded message`
  line, and it would then list something else.
- A notice is also rejected as damaged if its body has an mbox separator and a Date header, even
  with no Subject. That holds in a quotation too, where a line that ends like `From root` is taken
  for a separator. A message that ran into another isn't read or numbered.
- `Date:` and `Subject:` lines count in every version of the body, and before its first part. In
  HTML, they count as lines of the source, or as lines that `<br>` parts. A part that has a file
  name is an attachment, and what follows the last part is never in that part's quotation.
- A file that ends in CR alone doesn't end with a line break. A Content-Length that isn't just
  digits is passed over. If a message is damaged in several ways, the reason is that the file ends
  in it, or else that it has `Date:` and `Subject:` lines.
- Domains are reported in the log's order, and each one's steps in order of time.
- The message in which a mail program keeps a folder's own data is skipped, and has no number,
  unless another message has run into it, or the file ends in the middle of it.
- Control characters in the report are replaced, so that a mail can't forge a line.
