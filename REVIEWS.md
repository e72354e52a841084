# Reviews

## 2027-01-07, of c6bdce5

Tried on the built program, with no fault found:
- 2,500 random mailboxes and logs for three domains, with ties, partial notices and removals. The
  marks and matches agreed with a separately written model, and `--only` with the full report.
- Odd names after `--only`, odd dates and zones, fractions of a second and the largest TTL.
- Pipes, links, a full disk, attachments, CR LF, the same mail twice, and two mailboxes joined at
  every byte of a message. 120,000 garbled bodies and 1,500 corrupted mailboxes caused no panic.
- test/large.sh, a 70 MB message and very large HTML. README's slowest case took 17 s, not ten.

Cutting a mailbox at every byte of a message, and varying a notice's HTML and wording, found these.

### Bugs, worst first

Each gives exit code 0, with no rejection or warning. `A`, `B` and `C` stand for three whole DS
records, and `/` for a line break. Notices are dated 1 and 2 January 2027, at 00:00 UTC. The log
declares `a.test` and `b.test` with a TTL of 3600. The step is for `a.test` on 9 January, unless
the case says otherwise.

1. **A mailbox that's cut short passes a removal that never happened.**
   - Input: notice 1 is `Domain: a.test / DS: A`. Notice 2 was `a.test. 3600 IN DS B / a.test. 3600
     IN DS A`, but the file ends at the second `IN D`, with no line break. The step `needs removal
     of A`.
   - Right: notice 2 is rejected and the step is flagged. README says that a notice is rejected if
     it's damaged or has a record that can't be read. With the whole file, the step is flagged.
   - Got: the history holds only B from 2 January, and the step is `ok`. It's the same if a
     `Content-Length` header shows that bytes are missing, and for HTML that ends inside a tag
     (`<p>DS: B</p><p sty`). A cut in the next `Domain:` label loses that domain's listing silently.

2. **In some HTML, a record below a "Removed" heading counts as held.**
   - Input: an HTML notice with one of these, and then `<p>Domain: a.test</p><p>DS: A</p>`. The step
     `needs A`.

         <p><span style="margin-right:6px">Removed</span>DS records:</p>
         <div style="display:flex;gap:6px"><span>Removed</span><span>records:</span></div>
         <table><tr><td style="display:block">Removed:</td><td style="display:block">Ref 5</td></tr></table>
         <dl><dd>Removed:</dd><dd>Ref 5</dd></dl>
         <style>div{white-space:pre-line}</style><div>Removed: / Ref 5</div>
         <div>This was <div style="display:inline">removed</div> today:</div>
         <p>Re&shy;moved:</p>

   - Right: the notice is rejected and the step is flagged, as with `<p>Removed:</p>`. Each shows as
     a line that has the word and ends with a colon, and rule 7 in NOTES.md covers HTML.
   - Got: A enters the history, and the step is `ok`. With `Added` in the first form, the notice
     isn't partial, so a step that needs the removal of a record that it leaves out is `ok` too.

3. **An invisible character in a domain's name gives its records to another domain.** Senders put
   one there to stop a mail program from making the name a link.
   - Input: notice 1 is `Domain: b.test / DS: A`. Notice 2 is `<p>Domain: a.test</p><p>DS: B</p>
     <p>And for b&#8203;.test:</p><p>DS: C</p>`. The step is for `b.test`, and `needs A`.
   - Right: notice 2 is rejected, with exit code 1, as it is without `&#8203;`. README rejects a
     notice that names another domain between a `Domain:` line and its records.
   - Got: C enters `a.test`'s history, and nothing hints that `b.test` lost A. `&zwnj;` and `&shy;`
     do the same.

4. **A longer TTL gets no warning unless it's on a zone file's record line.**
   - Input: `Domain: a.test / TTL: 172800 / DS: A`, or `$TTL 172800 / a.test. IN DS A`. The step
     `needs A`, two hours after the notice.
   - Right: a warning and exit code 1, as for `a.test. 172800 IN DS A`. README and NOTES.md both say
     that a notice that states a longer TTL gets one, and neither limits that to one form.
   - Got: no warning, for a step that's 46 hours early by the notice's TTL.

5. **A record is confirmed though its class is struck out, if the rule has another nested in it.**
   - Input: `<style>.x{text-decoration:line-through; a{color:red}}</style><p>Domain: a.test</p>
     <p class=x>DS: A</p><p>DS: B</p>`. The step `needs A`.
   - Right: the step is flagged, as it is without `a{color:red}`. By NOTES.md, such a record is
     passed over or rejects its notice.
   - Got: A enters the history, and the step is `ok`.

### For the owner to decide

These follow README.md or NOTES.md, but could hurt a user. Each was tried, and passed a step wrongly
with exit code 0, except the last two. README doesn't warn of the first two.
- **A need that's written as the report prints it goes unchecked.** `retire needs DS B and needs A`
  checks only A, since `needs DS B and` is taken for the action's words. So is `Needs B and`.
- **A record that's passed over counts as removed, even if the reader sees it as current.** That
  happens if it's indented with `<blockquote>`, is struck out only by `<style media=print>`, or has
  `display:none` that an `@media` rule overrides, as in mail that adapts to a phone.
- Common ways of forwarding bring an old record back: `Begin forwarded message:`, and a line of
  underscores above `From:` and `Sent:`.
- A heading isn't seen if it has no colon, as in `<h3>Removed</h3>`, or if its word is in the first
  of two wrapped lines, even where `format=flowed` says that they're one.
- Other wording is believed: "We received your request.", "New record:", and `DS: none` under "We
  will remove your records:" or "Previous:".
- So are a record with `opacity:0`, a plain version that the HTML one contradicts, `DS:` lines for a
  domain that's named only in a link, and a stranger's message that's deleted and dated 1970.
- If the notice that withdrew a record is rejected, as for also listing a domain that isn't in the
  log, a step that needs the record shows `ok`. The exit code is 1.
- With `--only`, another domain's rejected notice makes the exit code 1, so a rollover script can't
  get 0. That's the open question in NOTES.md.

## 2027-01-07, of ab63992

The code is the same as above, so those five bugs stand. This review looked at how the mailbox is
split, at MIME layouts, and at sound notices that are refused. There was no browser here, so how
HTML shows is judged by the standard's rules.

Tried on the built program, with no fault found:
- Signed, related, digest and bounce messages, list footers, attached messages, UTF-16, UTF-7 and
  other character sets, prose that looks like uuencode, and control characters in a subject.
- Leap seconds, log lines that ran together or end in a comment, swapped files, a folder, a closed
  standard output, and the report piped back in.
- 50,000 domains, records, same-day notices, style rules or nested tags, and 200,000 wrong
  Content-Length headers, each in about a second or less. 30 notices of 50,000 domains each took 6 s
  and 480 MB. 200,000 random style sheets caused no panic.

### Bugs, worst first

`A`, `B`, `/`, the dates, the log and the step's time are as in the review above. The step is at
00:00 UTC and `needs A`. Bugs 1 to 4 give `ok` and exit code 0, with no rejection or warning.

1. **A notice that's appended without a usual separator takes the date of the one before, or is
   lost.** That happens after `cat new.eml >> notices.mbox`, where there's no separator, and with
   `From r@r.example Sat Jan  9 2027` or `From Acme Registrar <r@r.example>`.
   - Input: notice 1 is `Domain: b.test / DS: B`. After a blank line comes notice 2, with its own
     headers, dated 9 January: `Domain: a.test / DS: A`.
   - Right: the step is flagged, since it came at the very moment of the confirmation. Either notice
     2 is read, or notice 1 is rejected as damaged, as it is if the separator is `From root`.
   - Got: A is held from 1 January, by "message 1".
   - If notice 1 is multipart and lists A, and notice 2 is `Domain: a.test / DS: none` on 2 January,
     then notice 2 leaves no trace, and A is still held.

2. **Some attachments are read as the notice's body.**
   - Input: a `multipart/mixed` notice with the text `a.test. 3600 IN DS B`. Its second part is a
     `multipart/alternative` with `Content-Disposition: attachment`, holding `a.test. 3600 IN DS A`.
   - Right: only B is held and the step is flagged, as when that attachment is plain text. README
     says that attachments are passed over.
   - Got: A and B are held. It's the same for a file that's marked only by `Content-Type:
     text/plain; name=old.txt`, if it comes before the text. After the text, it's passed over.

3. **A record is confirmed though a style sheet strikes it out or hides it, by way of `tbody`.**
   - Input:

         <style>.old tbody{text-decoration:line-through}</style><p>Domain: a.test</p><p>DS: B</p>
         <table class=old><tr><td>DS: A</td></tr></table>

   - Right: the notice is rejected, as it is with `.old tr`. Every such table has a `tbody`, written
     or not, and NOTES.md rejects a notice if any rule might strike out or hide what it lists.
   - Got: A and B are held. It's the same with `display:none`, and with the rule
     `.old{--d:line-through;text-decoration:var(--d)}`.

4. **A real notice is dropped if it's first in the file and has an `X-IMAP` header.** That's rare.
   - Input: `Domain: a.test / DS: none` on 2 January, with the header `X-IMAP: 1 2`. After it comes
     `Domain: a.test / DS: A` on 1 January.
   - Right: the step is flagged, as it is with the two swapped. By rule 4, their order can't matter.
   - Got: the withdrawal isn't read, numbered or reported, and A is still held.

5. **Sound HTML notices are rejected for how their source is written.**
   - Input: any one of these. The first two have an indented line break inside a label, as an editor
     leaves when it wraps HTML. The third is how Word and Outlook write a table's cells. In the
     fourth, `A…` and `…A` are the record, cut in the middle of its digest.

         <p>Domain /     name: a.test</p><p>DS: A</p>
         <p>Domain: a.test</p><p>Name /     servers: ns.x.test</p><p>DS: A</p>
         <table><tr><td><p>Domain:</p></td><td><p>a.test</p></td></tr></table><p>DS: A</p>
         <p>Domain: a.test</p><div>DS: A…</div><div>…A</div>
         <p>Domain: a.test</p><p>Manage it at <a href="https://r.example/dns">r.example/dns</a></p><p>DS: A</p>

   - Right: A is held, the step is `ok` and the exit code is 0. The first three show each label and
     its value on one line, in a form that README or NOTES.md gives. README lets a digest be
     wrapped, and NOTES.md says that links don't count as names.
   - Got: the notice is rejected, the step is flagged and the exit code is 1.
   - It can be silent too. If a second domain has both `Domain name:` and `DS record: none` broken
     in that way, its withdrawal is passed over, and its step is `ok` with exit code 0.

One more form of the earlier bug 2 is `<p>Removed <br style="display:none">records:</p>`.

### For the owner to decide

Each was tried, and passed a step wrongly with exit code 0, except the last two. README doesn't
plainly warn of the first three.
- **A withdrawal can be passed over while the rest of its notice is accepted.** That happens to
  `b.test DS: none` on one line, though `* DS: none` would reject the notice. It also happens if a
  domain's only record is a zone file's line, and is struck out.
- A record that's shown in an `<input readonly value="…">`, or left in a `;` comment, counts as
  removed if the notice lists another.
- `And for b.test<http://b.test>:`, which is how Outlook writes a linked name in plain text, counts
  as only a link. So the `DS:` lines below it go to the domain before. So do those below `Registrar:
  Acme  Domain: b.test`.
- A record counts as held under `**Removed:**`, `Added/Removed:` or `Before:`, with `; removed` at
  the end of its own line, or with `FAILED` in the subject.
- So does one in a closed `<dialog>`, at font size 0, or below a hidden `Original Message` line.
- "We added a record." above the new record removes all the others. A withdrawal that's dated a year
  ahead by mistake holds nothing back.
- After `Added:` with only B, a step that needs A is flagged as `withdrawn`, though nothing withdrew
  it. That follows rule 11, but the word may send an operator to put back a record that's there.
- An unescaped body line such as `From 10:00 on 2 Jan 2027 it also holds` splits its notice. The
  second half is rejected, so the exit code is 1, but the first is accepted and can pass a removal.
