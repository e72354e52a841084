# Reviews

## 2027-01-07, of c6bdce5

Tried on the built program, with no fault found:
- 2,500 random mailboxes and logs for three domains, with ties, partial notices and removals. The
  marks and matches agreed with a separately written model, and `--only` with the full report.
- Odd names after `--only`, odd dates and zones, fractions of a second and the largest TTL.
- Pipes, links, a full disk, attachments, CR LF, the same mail twice, and two mailboxes joined at
  every byte of a message. 120,000 garbled bodies and 1,500 corrupted mailboxes caused no panic.
- test/large.sh, a 70 MB message and very large HTML. README's slowest case took 17 s, not ten.

Cutting a mailbox at every byte of a message, and varying a notice's HTML and wording, found these.

### Bugs, worst first

Each gives exit code 0, with no rejection or warning. `A`, `B` and `C` stand for three whole DS
records, and `/` for a line break. Notices are dated 1 and 2 January 2027, at 00:00 UTC. The log
declares `a.test` and `b.test` with a TTL of 3600. The step is for `a.test` on 9 January, unless
the case says otherwise.

1. **A mailbox that's cut short passes a removal that never happened.**
   - Input: notice 1 is `Domain: a.test / DS: A`. Notice 2 was `a.test. 3600 IN DS B / a.test. 3600
     IN DS A`, but the file ends at the second `IN D`, with no line break. The step `needs removal
     of A`.
   - Right: notice 2 is rejected and the step is flagged. README says that a notice is rejected if
     it's damaged or has a record that can't be read. With the whole file, the step is flagged.
   - Got: the history holds only B from 2 January, and the step is `ok`. It's the same if a
     `Content-Length` header shows that bytes are missing, and for HTML that ends inside a tag
     (`<p>DS: B</p><p sty`). A cut in the next `Domain:` label loses that domain's listing silently.

2. **In some HTML, a record below a "Removed" heading counts as held.**
   - Input: an HTML notice with one of these, and then `<p>Domain: a.test</p><p>DS: A</p>`. The step
     `needs A`.

         <p><span style="margin-right:6px">Removed</span>DS records:</p>
         <div style="display:flex;gap:6px"><span>Removed</span><span>records:</span></div>
         <table><tr><td style="display:block">Removed:</td><td style="display:block">Ref 5</td></tr></table>
         <dl><dd>Removed:</dd><dd>Ref 5</dd></dl>
         <style>div{white-space:pre-line}</style><div>Removed: / Ref 5</div>
         <div>This was <div style="display:inline">removed</div> today:</div>
         <p>Re&shy;moved:</p>

   - Right: the notice is rejected and the step is flagged, as with `<p>Removed:</p>`. Each shows as
     a line that has the word and ends with a colon, and rule 7 in NOTES.md covers HTML.
   - Got: A enters the history, and the step is `ok`. With `Added` in the first form, the notice
     isn't partial, so a step that needs the removal of a record that it leaves out is `ok` too.

3. **An invisible character in a domain's name gives its records to another domain.** Senders put
   one there to stop a mail program from making the name a link.
   - Input: notice 1 is `Domain: b.test / DS: A`. Notice 2 is `<p>Domain: a.test</p><p>DS: B</p>
     <p>And for b&#8203;.test:</p><p>DS: C</p>`. The step is for `b.test`, and `needs A`.
   - Right: notice 2 is rejected, with exit code 1, as it is without `&#8203;`. README rejects a
     notice that names another domain between a `Domain:` line and its records.
   - Got: C enters `a.test`'s history, and nothing hints that `b.test` lost A. `&zwnj;` and `&shy;`
     do the same.

4. **A longer TTL gets no warning unless it's on a zone file's record line.**
   - Input: `Domain: a.test / TTL: 172800 / DS: A`, or `$TTL 172800 / a.test. IN DS A`. The step
     `needs A`, two hours after the notice.
   - Right: a warning and exit code 1, as for `a.test. 172800 IN DS A`. README and NOTES.md both say
     that a notice that states a longer TTL gets one, and neither limits that to one form.
   - Got: no warning, for a step that's 46 hours early by the notice's TTL.

5. **A record is confirmed though its class is struck out, if the rule has another nested in it.**
   - Input: `<style>.x{text-decoration:line-through; a{color:red}}</style><p>Domain: a.test</p>
     <p class=x>DS: A</p><p>DS: B</p>`. The step `needs A`.
   - Right: the step is flagged, as it is without `a{color:red}`. By NOTES.md, such a record is
     passed over or rejects its notice.
   - Got: A enters the history, and the step is `ok`.

### For the owner to decide

These follow README.md or NOTES.md, but could hurt a user. Each was tried, and passed a step wrongly
with exit code 0, except the last two. README doesn't warn of the first two.
- **A need that's written as the report prints it goes unchecked.** `retire needs DS B and needs A`
  checks only A, since `needs DS B and` is taken for the action's words. So is `Needs B and`.
- **A record that's passed over counts as removed, even if the reader sees it as current.** That
  happens if it's indented with `<blockquote>`, is struck out only by `<style media=print>`, or has
  `display:none` that an `@media` rule overrides, as in mail that adapts to a phone.
- Common ways of forwarding bring an old record back: `Begin forwarded message:`, and a line of
  underscores above `From:` and `Sent:`.
- A heading isn't seen if it has no colon, as in `<h3>Removed</h3>`, or if its word is in the first
  of two wrapped lines, even where `format=flowed` says that they're one.
- Other wording is believed: "We received your request.", "New record:", and `DS: none` under "We
  will remove your records:" or "Previous:".
- So are a record with `opacity:0`, a plain version that the HTML one contradicts, `DS:` lines for a
  domain that's named only in a link, and a stranger's message that's deleted and dated 1970.
- If the notice that withdrew a record is rejected, as for also listing a domain that isn't in the
  log, a step that needs the record shows `ok`. The exit code is 1.
- With `--only`, another domain's rejected notice makes the exit code 1, so a rollover script can't
  get 0. That's the open question in NOTES.md.
