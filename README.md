# dsmail

dsmail is for DNS operators who roll a domain's DNSSEC keys. It tells you whether you took a step of
a rollover too early.

Resolvers trust your keys because of the DS records in the parent zone, which only your registrar
can change. Even after it has, a resolver may keep the old records in its cache until the parent's
TTL runs out. If you retire the old key before then, that resolver can't validate your domain, and
the domain stops working for its users. So you have to wait twice: first for the registrar to
confirm the change, and then for the TTL.

You give dsmail the registrar's e-mail notices and a log of your own steps. It rebuilds each
domain's history of DS records, and flags each step that didn't wait for both.

## Running it

Export the registrar's notices as an mbox file, and write [a log](#the-log) of your steps. These
commands, run from this folder, build the program and try it on a sample of each:

    stet build -o tmp/dsmail
    tmp/dsmail example/notices.mbox example/steps.log

That prints:

    example.com (parent TTL 86400s)
      from 2026-06-01T09:00:00Z until 2027-01-04T14:30:00Z (message 2)
        DS 11111 13 2 CBA06B5736FAF67E54B07B561EAE94395E774C517A7D910A54369E1263CCFBD4
      from 2027-01-04T14:30:00Z until 2027-01-06T10:00:00Z (message 1)
        DS 11111 13 2 CBA06B5736FAF67E54B07B561EAE94395E774C517A7D910A54369E1263CCFBD4
        DS 22222 13 2 11507A0E2F5E69D5DFA40A62A1BD7B6EE57E6BCD85C67C9B8431B36FFF21C437
      from 2027-01-06T10:00:00Z (message 4)
        DS 22222 13 2 11507A0E2F5E69D5DFA40A62A1BD7B6EE57E6BCD85C67C9B8431B36FFF21C437
      unchecked 2027-01-02T09:00:00Z publish the new key (log line 2)
      FLAGGED 2027-01-05T09:00:00Z retire the old key (log line 3)
        needs DS 22222 13 2 11507A0E2F5E69D5DFA40A62A1BD7B6EE57E6BCD85C67C9B8431B36FFF21C437
        confirmed 2027-01-04T14:30:00Z (message 1), TTL over at 2027-01-05T14:30:00Z
        taken 5h 30m too early
      ok 2027-01-07T12:00:00Z drop the old key (log line 4)
        needs removal of DS 11111 13 2 CBA06B5736FAF67E54B07B561EAE94395E774C517A7D910A54369E1263CCFBD4
        confirmed 2027-01-06T10:00:00Z (message 4), TTL over at 2027-01-07T10:00:00Z

    REJECTED message 3 "DS records updated for example.org": unknown domain example.org

    2 steps checked, 1 flagged, 1 notice rejected, 0 warnings

Here the old key was retired five and a half hours too soon, so that step is flagged. Message 3 is
rejected, and changes no history, because the log doesn't name its domain.

Times are in UTC, and messages are numbered from 1 in the mailbox's order. The exit code is 0 if all
is well, 1 for a flagged step, a rejected notice or a warning, 2 if the arguments or a file can't be
used, and 3 if the report couldn't be written. If a pipe's reader goes away first, it's 141.

## Limits that any user will meet

A step is only checked against what the accepted notices seem to say.

- **The mailbox must hold only confirmations.** Senders aren't checked, and prose isn't understood
  apart from a few words in headings. So records that follow "We received your request." count as
  confirmed.
- **It must hold every confirmation.** If the notice that withdrew a record, or put one back, is
  missing, a step can pass wrongly.
- **Read each rejected notice.** It makes the exit code 1, but it holds back no step, and it may be
  the one that withdrew your record or put the old one back.
- **A notice must list all of a domain's records.** Whatever it leaves out counts as removed, unless
  a heading above its records says `added`.
- **Leave out replies and forwarded copies.** Only [some ways of quoting](#quotations) are
  recognized, and with any other, old records count at the later date.
- **The TTL in your log must be right.** It decides the wait, even if a notice gives a longer one.
- **A sound notice may be rejected for its wording,** as under the heading "As you requested, the
  records are now:".

The [rarer limits](#rarer-limits) are at the end of this page.

## The log

The log is a text file with a line for each domain and each step:

    domain example.com ttl 86400
    2027-01-02T09:00:00Z example.com publish the new key needs nothing
    2027-01-05T09:00:00Z example.com retire the old key needs 22222 13 2 11507A0E2F5E69D5DFA40A62A1BD7B6EE57E6BCD85C67C9B8431B36FFF21C437
    2027-01-07T12:00:00Z example.com drop the old key needs removal of 11111 13 2 CBA06B5736FAF67E54B07B561EAE94395E774C517A7D910A54369E1263CCFBD4

- `domain NAME ttl SECONDS` makes a domain known, and gives the TTL of its DS records in the parent
  zone. It comes before the domain's steps.
- `TIME DOMAIN ACTION needs NEED` is a step. TIME is in RFC 3339 form, with its zone. ACTION is your
  own words. If it states a need itself, in any case, with or without `DS` before the record, the
  line is bad and the run stops. `needs DS review` is just words. NEED is one of these:
  - `RECORD`, the **new** DS record that the step had to wait for: its key tag, algorithm, digest
    type and digest. The tag alone isn't enough, since two keys can share one.
  - `removal of RECORD`, an old one that had to be gone, as before you drop its key.
  - `removal of all`, if every record had to be gone, as before you unsign the zone.
- Join several needs with `and`, plain records first, as in `needs NEW and removal of OLD`. The step
  is `ok` only if all of them are met. A step that `needs nothing` is listed, but not checked.
- Blank lines, and lines that begin with `#`, are skipped.

A step is flagged if it came before a need's [matching confirmation](#matching-a-need) plus the TTL,
or if a need has no match. One bad line stops the run with no report, so that no step goes
unchecked.

## The notices

A notice's Date header is its confirmation time. Its body, in plain text or else in HTML, lists
**all** the DS records that the parent now holds for one or more domains, in either of these forms:

    Domain: example.com
    DS: 60485 5 1 2BB183AF5F22588179A53B0A98631FAD1A292118

    example.org. 86400 IN DS 60485 5 1 2BB183AF5F22588179A53B0A98631FAD1A292118

`DS: none` says that there are no records. A digest may be wrapped over several lines. Prose, quoted
or struck-out lines and attachments are passed over. If notices of the same date disagree, only the
records that all of them list count as confirmed, and there's a warning.

A notice is rejected as a whole if it names a domain that isn't in the log, has a record that can't
be read or is in another form, lists nothing, has no date with a known zone, or is damaged. So is
one whose records are below a heading such as `Removed:` or `Pending:`. The
[rules in detail](#the-rules-in-detail) are below.

## One domain at a time

    tmp/dsmail --only example.com example/notices.mbox example/steps.log

That leaves out the log's other domains, though a notice may still name them. The chosen one's
history, steps and warnings read just as in the full report, with the same message and log line
numbers. The summary and the exit code count only what's shown, so another domain's flagged step or
warning doesn't make it 1.

- `--only` may be given several times. Those domains are shown in the log's order, each once.
- A name matches in any case, with or without a final dot, and doesn't take in its subdomains. If it
  isn't valid, or has no `domain` line in the log, there's no report and the exit code is 2.
- A bad line anywhere in the log still stops the run.
- **Every rejected notice is still shown, and makes the exit code 1,** whichever domain it seems to
  be about, since it might be the one that withdrew your record.

## What's proved, and what's only tested

The proofs begin once the files have been read, and take that reading on trust. So a misread notice
can still pass a step wrongly. From there on, these rules are proved for every input.

**Notices and histories**
- A notice that was found unreadable, or that lists a domain that isn't in the log, is rejected. It
  has a line in the report, and changes no history or TTL.
- Any other notice is accepted, and counts once for each domain that it lists, and for no other. The
  TTL that's kept for a domain's warning is the longest that was read from its accepted notices.
- A domain's history has one entry for each date of its notices, in order, and no two overlap.
- An entry has exactly the records that all the notices of its date list, and has their message
  numbers. It's marked as disputed exactly when they differ.

**Steps,** going by the accepted notices for the step's domain, and the log's TTL for it
- A need is met exactly when it has a matching confirmation, and the step came at least a TTL later.
- So a need for a record is met exactly when some notice is at least a TTL old at the step, and
  every notice from that date up to the step lists the record. The history then has the record for
  the whole TTL before the step.
- A need for a removal is met exactly when some notice is at least a TTL old at the step, and the
  parent can't have held the record from that date up to the step. An earlier notice also has to
  list the record. For `all`, the parent can't have held any record, and no earlier notice is
  needed. So if the need is met, what had to be gone was gone for the whole TTL before the step.
- A need with no match gets the right reason. A plain record was never confirmed, or was dropped for
  good at the entry that's named. What had to be gone was never listed, or isn't removed as of the
  last entry.
- `TTL over at` is the confirmation plus the TTL, for a notice from before the year 10000. (It's
  tested that later ones are refused.) A step that was too early for a plain record would meet that
  need from then on and no sooner, unless the record had been dropped.

**The report and the exit code**
- The report covers the domains that `--only` names, or all of the log's without it. `--only`
  changes none of their steps or TTLs, and drops no notice that was read. If a name isn't in the
  log, there's no report.
- Each step of those domains has a line. One that has needs is `ok` exactly when each would be met
  alone. Otherwise it's `FLAGGED`. Just those steps are counted as flagged, once each.
- The exit code is never 0 if the report has a flagged step or a rejected notice.
- A report is printed whole or the exit code is 3, unless a closed pipe ends the program first. If
  the arguments are accepted but no report can be made, the exit code is 2.
- The program uses no clock and no random numbers.

**Only tested**

These jobs have tests, but no proof:
- Reading the log and the mailbox. That includes each notice's date, domains, records and TTL,
  whether it's unreadable or partial, and what's passed over as prose, quoted or hidden. It also
  includes numbering the messages, and handing each one to the proved code with the whole log, so
  that `--only` rejects no extra notice.
- Finding that a message has been run into or cut short, that a line of HTML is a heading, and that
  an action states a need. Once a message is handed on as damaged, it's proved to be reported and to
  change no history. The tests say how HTML shows by the standard's rules, and use no browser.
- Reading the names after `--only`, and matching names in any case, with or without a final dot.
- The report's text. The proofs cover what's worked out, and that each step and rejected notice has
  a line, but not what any line says, or where it is. So it's only tested that a step is under its
  own domain with the right word, that the histories, times, reasons, warnings and summary are shown
  rightly, and that there are no other lines.
- That a domain reads word for word the same with `--only` as without it, and that two runs give the
  same report.
- That sound files get a report and not an error, what each error says, and the other exit codes,
  such as 0 when all is well and 1 for a warning.

The whole report and the exit code are compared with a slow model, on generated mailboxes and logs
with notices and steps for two domains, with and without `--only`. Those steps have any mix of
needs. The notices may be partial, and come in plain text, HTML and several multipart layouts and
encodings, with wrapped digests, and with removed, quoted, forwarded, struck-out and attached
records that mustn't count. They may have `TTL:` and `$TTL` lines, be run into or be cut short.

The program is also run on 200,000 notices and steps for 10,000 domains, which take a second or two,
on 20,000 partial notices for one, and on a notice with 100,000 style rules. A domain's time grows
with its notices times its needs, so 20,000 of each for one domain take about four seconds, and have
taken 17 when all were removals of records that no notice lists.

## The rules in detail

These rules have known exceptions, which are under [Rarer limits](#rarer-limits).

### Matching a need

A plain record's match is the earliest notice that lists it, unless a later notice had dropped the
record by the time of the step. Then it's the one that put the record back. So a notice that repeats
the same records doesn't restart the wait.

A removal goes by what the parent **may hold** at each entry of the history. That's every record
that any of the entry's notices lists, even if they disagree. If one of them is partial (see below),
it's also all that the parent may hold at the entry before. An entry removes a record if the parent
may hold it at the entry before, but not at this one, so a mistyped record is never removed. It
removes all if the parent may hold nothing at it, and it's the first entry or the parent may hold
something at the one before. The match is the latest removal at or before the step, unless by then
the parent may hold the record again (for `all`, any record). Otherwise it's the first after the
step. With no match, the report says `no notice lists that record`, `no notice lists that domain` or
`not removed as of` the domain's last entry.

### Headings

A heading is a line that ends with a colon, and isn't quoted, struck out or hidden. In HTML, that's
a line as it shows, and where a style leaves it unclear whether words or lines are parted, a heading
in either reading counts. `<p><b>Requested by:</b> Ann</p>` isn't one. A notice is rejected as a
whole if a heading anywhere above one of its records has one of the words `removed`, `deleted`,
`previous`, `old`, `requested`, `pending` or `failed`. `DS: none` isn't a record, and only
`requested`, `pending` or `failed` in a heading above it rejects its notice. A notice is **partial**
for a domain if a heading anywhere above one of that domain's records has the word `added`. That
matters only to removals, so the history still shows just what the notice lists.

Words are split at spaces, and match in any case, without the punctuation at their ends, so `(OLD):`
counts and `old-town.example` doesn't.

### Quotations

A line that has only `Original Message` or `Forwarded message`, in any case, with any dashes and
spaces around it, begins a quotation that runs to the end of the body. Nothing that it says confirms
a record or rejects the notice, though broken MIME or an mbox separator there still counts as
damage. So a reply with no listing above that line is rejected for listing nothing. Apart from `>`
and HTML's quotation tags, **other ways of marking a reply aren't recognized**, such as "On Monday,
you wrote:".

### Names between a domain and its records

A notice is rejected if it names another domain between a `Domain:` line and its records, except on
a line labelled `Name server:`, `Name servers:`, `Nameserver:`, `Nameservers:`, `NS:` or
`Registrar:`, in any case.

### Damage

A message is damaged, among other ways, if **another message has run into it**, as after `cat
new.eml >> notices.mbox`. It's taken to have if its body has lines beginning `Date:` and `Subject:`,
in either order and any case, with no blank line between. That includes what follows its last part,
but not quotations or attachments. The last message is damaged if **the file ends in the middle of
it**: the file doesn't end with a line break, or that message's Content-Length runs past its end.

### TTLs in a notice

A notice that gives a longer TTL than the log's gets a warning, though the log's still decides. It
can give one on a zone file's record line, or on a line of its own, in any case:
- `TTL: N` is for the domain of the `Domain:` line above it, or if there's none, for every domain
  that the notice lists.
- `$TTL N` is for the zone-file records below it that give no TTL, until the next `$TTL`.

N is digits, alone or followed by `seconds`, and one over 2,147,483,647 rejects the notice. A line
doesn't count if it's quoted, struck out or hidden.

## Rarer limits

### When a step can pass wrongly

Each of these can give `ok`, and most give exit code 0 too.

**The mailbox**
- An appended message isn't noticed if it lacks a `Date:` or a `Subject:` line, or if one of those
  is joined to the end of a line that had no line break. Its records then take the date of the
  notice before, or are lost. It's also lost if that notice has one part, and ends in an `Original
  Message` or `Forwarded message` quotation.
- A file that's cut at the end of a line isn't noticed, unless its last message has a Content-Length
  or loses a closing MIME boundary. Nor is a cut that more mail was added after, or one between two
  messages. The records that were lost count as removed.
- An unescaped body line such as `From 10:00 on 2 Jan 2027 it also holds` splits its notice. The
  second half is rejected, but the first is accepted.
- A real notice is dropped, with no number or report, if it's first in the file and has an `X-IMAP`
  header. So the order of the mailbox can matter.
- A Date header is believed even if it's in 1970, or a year ahead, when a withdrawal holds nothing
  back. A message that's marked as deleted, but is still in the file, counts too.
- A notice withdraws a record only in prose or in a quotation.

**What's taken for a notice's text**
- Some attachments are read as the body: a multipart one, and a text file that's marked only by a
  name and comes before the text.
- A notice's plain and HTML versions differ. Only the plain one is read.
- A reply or a forwarded notice is marked in a way that isn't recognized, so its records count at
  the later date. That includes `Begin forwarded message:`, a line of underscores above `From:` and
  `Sent:`, and an `Original Message` line that only a style makes, or that's quoted, struck out or
  hidden when the text below it isn't.
- HTML hides or strikes out a record by other means, such as `opacity: 0`, a font size of 0, a
  closed `<dialog>`, a linked style sheet, a CSS variable, a rule that has another nested in it, or
  a rule for a `tbody` that isn't written. It's read as if it were shown.

**Wording and headings**
- A notice lists a record that the parent doesn't hold, and says so in other words, as in `Before:`,
  `Added/Removed:` or "We received your request.", or on a line that isn't a heading above the
  record. That includes `<h3>Removed</h3>`, `**Removed:**`, a `; removed` on the record's own line,
  the subject, and the first line of a heading that's wrapped, even with `format=flowed`.
- A heading shows only by means that aren't worked out, such as a line that wraps in a narrow box,
  text that CSS adds with `::after`, a linked style sheet, or a rule that has another nested in it.
  Text with `display: none` in its own style is no heading, even if a rule shows it again.
- `DS:` lines are for a domain that's named only in a link, an e-mail address, a name server's or
  registrar's line, or the subject, or not at all. They go to the `Domain:` line before them. That
  includes `b.test<http://b.test>`, as Outlook writes a linked name, `Registrar: Acme  Domain:
  b.test` on one line, and a name with an invisible character in it, such as `b&#8203;.test`.
- A withdrawal is passed over while the rest of its notice is accepted. That happens to `b.test DS:
  none` on one line, to a domain whose only record is a zone file's line that's struck out, and in
  HTML if both `Domain name:` and `DS record:` are wrapped in the source.

**The log and TTLs**
- A need among an action's words is in neither the log's form nor the report's, as in `needs: B`,
  `needs DS record B` or `needs review and B`. It's just words, and isn't checked.
- The log's TTL is too short, and nothing warns of it. There's no warning for a TTL in another form,
  such as `TTL: 2 days`, `TTL: 172800s`, `Parent TTL: 172800` or `$TTL 2d`, or with its label and
  number on separate lines. Nor is there one for `DS:` lines below a `$TTL`, or for a domain whose
  `TTL:` line is above its own `Domain:` line, but below another's.

**Removals**
- A notice is partial in other words, such as "New record:" or "We added a record.", or says `added`
  on a line that isn't a heading above its record. All that it leaves out then counts as removed.
- A record that's passed over counts as removed if the notice lists another, even if a reader sees
  it as current. It may be indented with `<blockquote>`, be in an `<input>` or a `;` comment, be
  struck out only for print, or have a `display: none` that an `@media` rule undoes.
- A record with `visibility: visible`, inside an element with `visibility: hidden`, is passed over,
  so it counts as removed.
- A notice is a request in other words, such as "We will remove your records:". Its `DS: none`, or
  its list without the old record, starts the wait.
- `DS: none` means something else, as it might under `Added:` or `Previous:`. It's still taken to
  say that the parent holds nothing.

### When sound input is refused

- A notice has `Date:` and `Subject:` lines of its own in one paragraph, or repeats a message's
  header with no mark of a quotation that's recognized. It's rejected as if another had run into it.
- The file is whole, but has no final line break, or its last Content-Length is too large, as when
  it counted CR LF and the file has LF. The last message is rejected.
- An action has `needs` before `nothing` or two numbers by chance, as in `needs DS 2 3 times`. The
  run stops.
- A style might make a heading of what doesn't show as one on your screen. So `Requested by:` and
  `Ann` in two cells reject their notice if a rule stacks the cells on a phone. The tags alone count
  too, so that happens with a `<div>` that's made inline. With `added`, a removal is held back.
- Paragraphs in neighboring cells, or in a grid, are read as one line. So "Your old key stays."
  beside "Records:" rejects a sound notice.
- A `TTL:` line about something else, or one that a style sheet hides by a rule that might not
  apply, gives a warning. If its number is too large, it rejects the notice.
- HTML has a label that's wrapped in the source, a `<p>` in the cells of a label and its value, a
  digest that's wrapped over `<div>`s, or a link whose text has a host name between a domain and its
  records. The notice is rejected.
- After a partial notice, a step that needs a record which it leaves out is flagged as `withdrawn`,
  though nothing withdrew it. Look at the parent zone before you put that record back.
