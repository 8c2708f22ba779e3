# Reviews

## 7 January 2027, at 4a69587

Five bugs, all in how a mail's text is divided, ordered or passed along its thread. None is in what's proved.

**Tried:** the edges of coordinates, expiries, zones and the moon's options; replies, quotes, forwards and digests with withdrawals and revisions; HTML and four charsets; and mailboxes that are empty, doubled, cut short or the program's own report. Nothing panicked. 50,000 targets, a thread quoted 600 deep and a 100 MB attachment each took under 2 seconds. On 150 random sites, nights and moon distances, 1,974 best times agreed with a separate rough model to 0.01 in airmass and about 0.3° from the moon. That model was also from memory, and isn't an ephemeris.

Every case below uses README.md's site and night. The mails are dated an hour apart on 7 January, and a reply has an In-Reply-To. These are the two alerts:

    Target: SN 2027ab               Target: SN 2027cd
    RA: 05:34:31.9                  RA: 06:00:00
    Dec: +22:00:52                  Dec: +30:00:00
    Expires: 2027-01-08 12:00       Expires: 2027-01-08 04:00

### Bugs, worst first

**1. A writer's own `From:` line, with a `To:` or `Date:` below it, loses the lines that follow or gives them to another target.** Mail 1 is the first alert, and mail 2 replies with the hours to observe:

    Status: revised
    From: 03:00 UT
    To: 05:00 UT
    Expires: 2027-01-08 05:00

- Right: it expires at 05:00. Nothing here is forwarded, and no time after the expiry may be given (rule 1).
- Seen: it's accepted with `expires 2027-01-08 12:00`, best at 05:52 and usable until 10:21. The only note is `replaces mail 1, 2`.

Or mail 1 has both alerts, and mail 2 replies:

    Target: SN 2027ab
    From: ZTF
    Date: 2027-01-07
    Status: retracted

    Target: SN 2027cd
    Priority: high

- Right: SN 2027ab is withdrawn and SN 2027cd is accepted, since each target begins at its Target line.
- Seen: the reverse, with no note. SN 2027ab is accepted, and SN 2027cd is `withdrawn by mail 2`.

Likewise, the first alert followed by `From: 03:00 UT`, `To: 05:00 UT` and `Equinox: B1950` is accepted, against rule 9, though with a `see also` note.

**2. A retraction is lost if its conversation is forwarded oldest first.** The only mail has this text:

    From: ann@example.org
    Date: Thu, 7 Jan 2027 09:00 +0000

    (the first alert)

    From: ann@example.org
    Date: Thu, 7 Jan 2027 10:00 +0000

    Status: revised
    Expires: 2027-01-09 12:00

    From: ann@example.org
    Date: Thu, 7 Jan 2027 11:00 +0000

    Status: retracted

- Right: it's withdrawn. The retraction is the newest (rule 11), and README.md says that a forwarded one works, and names only a revision in a mail's own text as beating it.
- Seen: it's accepted, usable from 02:00 to 10:21, and the report never mentions a withdrawal. With the same three in reverse order, it's withdrawn.

**3. A forwarded expiry is ignored if another target in the thread has the same one.** Mail 1 has both alerts. Mail 2 replies, and forwards a mail that isn't in the mailbox:

    From: ann@example.org
    Date: Thu, 7 Jan 2027 10:00 +0000

    Target: SN 2027ab
    Expires: 2027-01-08 04:00

- Right: SN 2027ab expires at 04:00, the earliest of its parts (rule 5). The thread never said that of SN 2027ab, so it isn't a repeat.
- Seen: it expires at 12:00, best at 05:52 and usable until 10:21, with no note. Mail 2 is under NO REQUEST FOUND. With `04:01` in place of `04:00`, the earlier expiry is kept. Quoting with `>` does the same.

**4. A B1950 position is accepted from a reply that quotes it and wraps a line.** Mail 1 is the first alert, then `Priority: high, as it's fading fast` and `Equinox: B1950`. Mail 2 replies with only a quotation that stops before the last line:

    > (the first alert)
    > Priority: high, as it's
    > fading fast

- Right: it's refused. The thread shows that those very coordinates are B1950 (rule 9).
- Seen: it's accepted at 05:34:31.90 +22:00:52.0, with `see also refused mail 1`. If the Priority line isn't wrapped, it's refused.

**5. A refused revision blocks the good replies after it.** Mail 1 is the first alert. Mail 2 replies `Status: corrected` and `Dec: +95`. Mail 3 replies to mail 1 with `Expires: 2027-01-08 01:00`.

- Right: it's refused as expired, as it is without mail 2. README.md says that a revision that's refused for how it's written changes nothing, and NOTES.md that a refused follow-up doesn't change the verdict.
- Seen: it's accepted until 10:21, with `see also refused mail 2, 3`. Mail 3 is refused for a declination that it never gave.

In the same way, a reply of `Expires: end of the night` gets a later `Status: corrected` refused, and the old position is accepted. And if the refused mail 2 also has `RA: 07:00:00`, a later revision of only the declination is accepted at 07:00:00. NOTES.md's rule that a gap comes from the latest earlier mail allows these, so the two rules conflict.

### For the owner to decide

These follow README.md or NOTES.md, and I saw each one. In this first group, a target that shouldn't be observed is accepted, and its entry doesn't warn of that:
- **A late copy of a revision undoes a withdrawal.** The order is alert, revision, withdrawal, and then the revision again from another list. A copy whose expiry is `12 hours` does the same, if it's sent after the alert has expired.
- **A retraction loses to an older revision** if it's forwarded as text, or if its Date's zone is unknown, as `IST` is. It's then listed as replaced, and never as a withdrawal.
- **A retraction loses to the revision that it copies below a header that isn't in English** (`Von:`, `Gesendet:`), if both name the target.
- **A `Status: retracted` above a new `Target` line withdraws the new target.** A reply that retracts its thread's target, and then offers another, leaves the old one accepted.
- **A retraction under a new name,** `SN 2027ab` for `AT 2027ab`, misses its target even in the same thread. One in prose or in the Subject is only listed under NO REQUEST FOUND.
- **`Status: revised` and `Priority: low` in the first thread undo a correction made in another.** Only the old position is listed. README.md's limit says that both are, which holds only for a reply with no `Status` line.
- **Text that's gone unread:** a mailbox that's cut just before `Equinox: B1950`, and a request that only the mail's HTML version strikes out. A mail that's marked as deleted is accepted too.

In these, the entry has a note that points to the trouble:
- **A withdrawal with no name stops working** once a later mail in its thread names a second target.
- **`Expires: now`, or a reply of only `Equinox: B1950`,** leaves the target accepted.
- **A correction that's forwarded as text** leaves both positions accepted.

And these others:
- **`Deadline: 15 Dec 2026` in a reply's signature** expires the target.
- **`Expires: 2027-01-08` means the start of that day,** so it's refused on the night of the 8th.
- **`CST` is always the American zone,** which is 14 hours later than China's. `Dec: 22d00m52S` is read as north, though `22 S` is refused. Neither page mentions these two.
- **`--moon-full 5` or `--moon-new 70` alone exits with 2,** though the ticket says that either may be given alone. That's the open question in NOTES.md.
