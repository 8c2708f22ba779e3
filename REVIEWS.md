# Reviews

## 7 January 2027, at 4a69587

Five bugs, all in how a mail's text is divided, ordered or passed along its thread. None is in what's proved.

**Tried:** the edges of coordinates, expiries, zones and the moon's options; replies, quotes, forwards and digests with withdrawals and revisions; HTML and four charsets; and mailboxes that are empty, doubled, cut short or the program's own report. Nothing panicked. 50,000 targets, a thread quoted 600 deep and a 100 MB attachment each took under 2 seconds. On 150 random sites, nights and moon distances, 1,974 best times agreed with a separate rough model to 0.01 in airmass and about 0.3° from the moon. That model was also from memory, and isn't an ephemeris.

Every case below uses README.md's site and night. The mails are dated an hour apart on 7 January, and a reply has an In-Reply-To. These are the two alerts:

    Target: SN 2027ab               Target: SN 2027cd
    RA: 05:34:31.9                  RA: 06:00:00
    Dec: +22:00:52                  Dec: +30:00:00
    Expires: 2027-01-08 12:00       Expires: 2027-01-08 04:00

### Bugs, worst first

**1. A writer's own `From:` line, with a `To:` or `Date:` below it, loses the lines that follow or gives them to another target.** Mail 1 is the first alert, and mail 2 replies with the hours to observe:

    Status: revised
    From: 03:00 UT
    To: 05:00 UT
    Expires: 2027-01-08 05:00

- Right: it expires at 05:00. Nothing here is forwarded, and no time after the expiry may be given (rule 1).
- Seen: it's accepted with `expires 2027-01-08 12:00`, best at 05:52 and usable until 10:21. The only note is `replaces mail 1, 2`.

Or mail 1 has both alerts, and mail 2 replies:

    Target: SN 2027ab
    From: ZTF
    Date: 2027-01-07
    Status: retracted

    Target: SN 2027cd
    Priority: high

- Right: SN 2027ab is withdrawn and SN 2027cd is accepted, since each target begins at its Target line.
- Seen: the reverse, with no note. SN 2027ab is accepted, and SN 2027cd is `withdrawn by mail 2`.

Likewise, the first alert followed by `From: 03:00 UT`, `To: 05:00 UT` and `Equinox: B1950` is accepted, against rule 9, though with a `see also` note.

**2. A retraction is lost if its conversation is forwarded oldest first.** The only mail has this text:

    From: ann@example.org
    Date: Thu, 7 Jan 2027 09:00 +0000

    (the first alert)

    From: ann@example.org
    Date: Thu, 7 Jan 2027 10:00 +0000

    Status: revised
    Expires: 2027-01-09 12:00

    From: ann@example.org
    Date: Thu, 7 Jan 2027 11:00 +0000

    Status: retracted

- Right: it's withdrawn. The retraction is the newest (rule 11), and README.md says that a forwarded one works, and names only a revision in a mail's own text as beating it.
- Seen: it's accepted, usable from 02:00 to 10:21, and the report never mentions a withdrawal. With the same three in reverse order, it's withdrawn.

**3. A forwarded expiry is ignored if another target in the thread has the same one.** Mail 1 has both alerts. Mail 2 replies, and forwards a mail that isn't in the mailbox:

    From: ann@example.org
    Date: Thu, 7 Jan 2027 10:00 +0000

    Target: SN 2027ab
    Expires: 2027-01-08 04:00

- Right: SN 2027ab expires at 04:00, the earliest of its parts (rule 5). The thread never said that of SN 2027ab, so it isn't a repeat.
- Seen: it expires at 12:00, best at 05:52 and usable until 10:21, with no note. Mail 2 is under NO REQUEST FOUND. With `04:01` in place of `04:00`, the earlier expiry is kept. Quoting with `>` does the same.

**4. A B1950 position is accepted from a reply that quotes it and wraps a line.** Mail 1 is the first alert, then `Priority: high, as it's fading fast` and `Equinox: B1950`. Mail 2 replies with only a quotation that stops before the last line:

    > (the first alert)
    > Priority: high, as it's
    > fading fast

- Right: it's refused. The thread shows that those very coordinates are B1950 (rule 9).
- Seen: it's accepted at 05:34:31.90 +22:00:52.0, with `see also refused mail 1`. If the Priority line isn't wrapped, it's refused.

**5. A refused revision blocks the good replies after it.** Mail 1 is the first alert. Mail 2 replies `Status: corrected` and `Dec: +95`. Mail 3 replies to mail 1 with `Expires: 2027-01-08 01:00`.

- Right: it's refused as expired, as it is without mail 2. README.md says that a revision that's refused for how it's written changes nothing, and NOTES.md that a refused follow-up doesn't change the verdict.
- Seen: it's accepted until 10:21, with `see also refused mail 2, 3`. Mail 3 is refused for a declination that it never gave.

In the same way, a reply of `Expires: end of the night` gets a later `Status: corrected` refused, and the old position is accepted. And if the refused mail 2 also has `RA: 07:00:00`, a later revision of only the declination is accepted at 07:00:00. NOTES.md's rule that a gap comes from the latest earlier mail allows these, so the two rules conflict.

### For the owner to decide

These follow README.md or NOTES.md, and I saw each one. In this first group, a target that shouldn't be observed is accepted, and its entry doesn't warn of that:
- **A late copy of a revision undoes a withdrawal.** The order is alert, revision, withdrawal, and then the revision again from another list. A copy whose expiry is `12 hours` does the same, if it's sent after the alert has expired.
- **A retraction loses to an older revision** if it's forwarded as text, or if its Date's zone is unknown, as `IST` is. It's then listed as replaced, and never as a withdrawal.
- **A retraction loses to the revision that it copies below a header that isn't in English** (`Von:`, `Gesendet:`), if both name the target.
- **A `Status: retracted` above a new `Target` line withdraws the new target.** A reply that retracts its thread's target, and then offers another, leaves the old one accepted.
- **A retraction under a new name,** `SN 2027ab` for `AT 2027ab`, misses its target even in the same thread. One in prose or in the Subject is only listed under NO REQUEST FOUND.
- **`Status: revised` and `Priority: low` in the first thread undo a correction made in another.** Only the old position is listed. README.md's limit says that both are, which holds only for a reply with no `Status` line.
- **Text that's gone unread:** a mailbox that's cut just before `Equinox: B1950`, and a request that only the mail's HTML version strikes out. A mail that's marked as deleted is accepted too.

In these, the entry has a note that points to the trouble:
- **A withdrawal with no name stops working** once a later mail in its thread names a second target.
- **`Expires: now`, or a reply of only `Equinox: B1950`,** leaves the target accepted.
- **A correction that's forwarded as text** leaves both positions accepted.

And these others:
- **`Deadline: 15 Dec 2026` in a reply's signature** expires the target.
- **`Expires: 2027-01-08` means the start of that day,** so it's refused on the night of the 8th.
- **`CST` is always the American zone,** which is 14 hours later than China's. `Dec: 22d00m52S` is read as north, though `22 S` is refused. Neither page mentions these two.
- **`--moon-full 5` or `--moon-new 70` alone exits with 2,** though the ticket says that either may be given alone. That's the open question in NOTES.md.

## 7 January 2027, second review, at 410a19c

Seven more bugs, all in how a mail's text is read or ordered. None is in what's proved. The five above aren't repeated.

**Tried:** what a forward or a quotation does to the requests around it; layouts of replies; about 90 expiries and Date headers; MIME digests, bounces, signed mail, CRLF, odd separators, ids and Content-Lengths; HTML markup in and around values; and a link, a folder, a full disk and extreme windows. Nothing panicked on 40,000 randomly altered mails. 20,000 targets in one mail or one thread, 5,000 positions for one name and a 20 MB line each took under 3 seconds. I didn't check the astronomy or the moon's options again.

The site, the night, the mails' dates (09:00, 10:00 and so on) and "the first alert" are as above. To "forward as text" is to copy the lines below a `From:` and a `Date:` line. An HTML mail here has no plain version.

### Bugs, worst first

**1. Forwarding or quoting a request that followed a revision gets that request set aside.** Mail 1 is the first alert. Mail 2 replies with `Status: revised` and `Expires: 2027-01-09 12:00`. Mail 3, in a new thread, is the first alert with `Expires: 2027-01-08 04:00`. Mail 4, in another new thread, forwards mail 3 as text.

- Right: it expires at 04:00, as it does without mail 4. Mail 3 is newer than the revision and copies nothing older, and mail 4 adds nothing (rules 1 and 5).
- Seen: it expires on the 9th, best at 05:52 and usable until 10:21, with the note `replaces mail 1, 3, 4`.

It happens within one thread too. Mail 3 replies with that expiry and `Priority: high, as it's fading fast`, and mail 4 only quotes it, wrapping the Priority line.

**2. Forwarding or quoting a renewal gets it refused as expired.** Mail 1 is the first alert with `Expires: 2027-01-07 09:30`. Mail 2, in a new thread, is the first alert. Mail 3, in another, forwards mail 2 as text.

- Right: it's accepted until 10:21, as it is without mail 3. The only request before mail 2 had expired by its Date (rule 2).
- Seen: it's refused, with `it expires before the window opens` and `expires 2027-01-07 09:30`. A reply that quotes mail 2 and wraps a line does the same, and so does a copy whose Date is in `IST`.

README.md's rule that forwarded text is oldest allows bugs 1 and 2, but no owner would want a request to be undone by its own copy.

**3. A reply that's written below its quotation is lost, if the quotation has a copied header.** Mails 1 and 2 are as in bug 1, and mail 3 replies to mail 2:

    -----Original Message-----
    From: ann@example.org
    Sent: Thursday, January 7, 2027 10:00 AM

    > Status: revised
    > Expires: 2027-01-09 12:00

    Status: retracted

- Right: it's withdrawn, as it is without the header. The `>` marks show where the quotation ends (rule 11).
- Seen: it's accepted until 10:21, with `replaces mail 1, 3`, and the report never mentions a withdrawal. `Expires: 2027-01-08 04:00` in place of the last line is lost in the same way.

**4. A superscript in HTML becomes a digit of the coordinate.** The first alert is sent as HTML, with a raised zero for its degree sign: `Dec: +05<sup>0</sup> 30' 52"`.

- Right: +05:30:52, or else refused as unreadable, as it is with `<sup>o</sup>`. No reader of the mail sees 50°.
- Seen: it's accepted at +50:30:52.0, with no note. With a footnote's mark, `Dec: +5<sup>1</sup>` is accepted at +51:00:00.0.

**5. A retraction is passed over if its label's remark has a time in it.** Mail 1 is the first alert, and mail 2 replies:

    Target: SN 2027ab
    Status (10:00 UT): retracted

- Right: it's withdrawn, as it is by `Status (7 Jan): retracted` (rule 11).
- Seen: it's accepted with `mail 1, 2` and no note, as if mail 2 agreed. Likewise `RA (hh:mm:ss): 05:34:31.9` is refused as `"mm:ss): 05:34:31.9 hh"`, which nobody wrote.

**6. A writer's own indented lines in HTML are taken for a quotation.** Mail 1 is the first alert, and mail 2 replies in HTML, indenting with a `blockquote` that shows no bar:

    <p>Status: revised</p>
    <blockquote style="margin:0 0 0 40px;border:none">Expires: 2027-01-08 04:00</blockquote>

- Right: it expires at 04:00, as it does with a `div`. Nothing here is quoted (rule 1).
- Seen: it expires at 12:00, best at 05:52 and usable until 10:21. The only note is `replaces mail 1, 2`. An alert that's indented below `Equinox: B1950` is accepted too, against rule 9, though with a `see also` note.

**7. HTML that's struck out by a style sheet, or hidden, is read.** The first alert is inside `<div class=c>`, below `<style>.c{text-decoration:line-through}</style>`.

- Right: no request is found. NOTES.md says that struck-out HTML isn't read.
- Seen: it's accepted, with no note. And `<div style="display:none">Status: cancelled</div>` above the alert withdraws it.

### For the owner to decide

These follow README.md or NOTES.md, or neither page covers them, and I saw each one. In this first group, a wrong position or time is given, or a retracted target is accepted, and its entry doesn't warn of that:
- **`Status: corrected` above a correction that's forwarded as text keeps the old position.** In a reply to the alert, the new position is set aside and never printed.
- **A reply can't put an expiry back.** The alert expires at 04:00, a revision says 12:00, and a reply with no `Status` line says 04:00. It's set aside as a late copy.
- **"Thanks" can undo a withdrawal,** if it copies the earlier revision below `On Thursday, Ann wrote:` with no `>` marks.
- **An offset star's `RA` and `Dec` in a reply become the target's.** A later revision of only the expiry leaves the star as the only position.
- **Two `Target` lines above one `Status: retracted`** withdraw only the second. In an HTML table with a column for each target, a retraction in the second column isn't read.
- **A retraction with no name misses its target** if it's the cover note of two attached copies of one alert, or a reply to a digest that doesn't quote the alert. It's refused as `(no name)`, and the target has no `see also`.
- **A retraction misses a name that looks the same,** if one has an en dash for a hyphen, or a zero-width space.
- **A retraction on its target's line isn't read,** as with the cells `Target: SN 2027ab` and `Status: retracted` in one HTML row, or two lines under `white-space:pre-wrap`. It's refused under the name `SN 2027ab Status: retracted`.
- **B1950 goes unnoticed** in `Epoch: B1950 (FK4)`, `Equinox/Epoch: B1950` and `• Equinox: B1950`, or in an HTML row whose `Equinox` cell has no colon. So it does right below a line such as `From 03:00:00 on 8 Jan 2027 it's up.`, which splits the mail if the mailbox hasn't escaped it.
- **`Expires: 2027-01-08 04:00-06:00` is 10:00,** since the range is read as a zone.

In these, the entry has a note that points to the trouble:
- **An earlier expiry reaches only the newest position.** If a reply refines the position by more than the tolerance, and the next one expires the target, the first position stays accepted.
- **A correction that's dated a minute before its alert,** by a slow clock, is refused, and the old position is accepted.

And these others:
- **`Object: supernova` below `Target: SN 2027ab`** makes the accepted target "supernova", which a retraction of SN 2027ab then misses.
- **A late copy of an alert undoes a revision that only lowered its priority.**
- **An HTML alert whose plain version is empty** is only listed under NO REQUEST FOUND.
