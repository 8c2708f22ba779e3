# Notes

## Rules that always hold
Where misread mail can still defeat one of these, README.md says so under Limits.

1. An accepted target is below airmass 2, and at least the required distance from the moon, at every time that I'm told to observe it. Those times are inside the night's window and before the request expires.
2. A target that I could observe in some minute of the night isn't refused for its airmass, its expiry or the moon.
3. A brighter moon never lets a target be closer to it, whatever distances I set.
4. Two requests are merged only if they name the same target, at positions within the tolerance of each other.
5. A merged request expires when the earliest of its parts does.
6. A request with a right ascension outside 0 to 24 hours, or a declination outside -90° to +90°, is refused. The coordinate is never wrapped, clamped or read in another unit.
7. No coordinate from a text that states another equinox is ever accepted.
8. A superscript never becomes part of a number.
9. No mail goes missing: each one is named somewhere in the report. That includes one whose request is set aside, though such a request is never merged or judged.
10. If a refused mail names a listed target, or a mail withdrew its name, that target's entry points to the mail.
11. A target is never accepted while its newest withdrawal or revision is a withdrawal.
12. A withdrawal or revision never sets aside a request for another name.
13. A request is never set aside or refused because someone forwarded it as it was written.
14. A plain digest gets the same report as the same mails attached.

## Other rules
These are the ones that neither SPEC.md nor README.md gives.

### The night and the sky
- The window includes both its ends. The sun isn't a reason to refuse, but the report says if it's up during the window.
- The sky is checked once a minute from the window's start. A chance that falls between two minutes is missed, and the minute of the expiry itself is too late.
- Airmass is the secant of the zenith angle, so 2 is an altitude of 30°. Airmass and the moon have to be good in the same minute.
- The moon's distance is required even while it's below the horizon. It's measured from the moon's center, so a distance of 0° accepts a target that's behind the moon.
- The lit fraction is rounded to a thousandth, so the required distance moves in steps: 0.05° by default, and at most 0.18°. A target that stays right at the limit can get many short usable spans.

### Values
- Exactly 24 hours and exactly ±90° are in range. A right ascension in two or three parts is in hours unless it's marked as degrees.
- A decimal comma isn't read. A pair such as `05 30,22 30`, whose comma could be one, needs a space or a sign after the comma.
- A remark in a label counts as part of the value, as in `RA (deg)`, except in a target's name, an equinox or an epoch. On a coordinate, one that isn't understood, such as `(B1950)` or a footnote's `(1)`, gets the request refused.
- A request with no name, position or expiry is refused, and so is one that gives two different values for one of those. Values are compared as text, so `RA: 5h` beside `RA (deg): 75` is refused. A `Position` line with a digit in it counts as coordinates, even in a signature.
- An expiry that's only a date is refused if it has anything but UTC after it in parentheses, since that may be its time.
- An expiry such as `6 hours` is refused in quoted, forwarded or undated text, since there's nothing to count from.
- Another equinox refuses every request in the same writer's text, and a reply with only that line is a refused follow-up. A mail's own text, and each text that it quotes or forwards, has its own writer. If a text states several, the first is quoted. It's quoted whole, however long it is.
- A request that takes either coordinate from one that's refused for its equinox is refused likewise, even if that one had taken the coordinate from its thread. A reply that gives both coordinates itself is free of it.
- A missing or faulty coordinate is given as the reason before an equinox, and an equinox before a missing name or a fault in the expiry.
- Plain text's `*bold*` and `_underline_` marks are dropped.

### Merging, withdrawals and revisions
- Requests are merged oldest first. If one name ends up at several positions, each is judged by itself, and has a note that says so.
- A merged request has the name of its newest mail, and the most urgent priority. An unknown priority is printed as written, and ranks as normal.
- There's no limit on the requests for one name. Each is compared with all the earlier ones, so 20,000 take half a minute.
- A `Status` line's first word ends at a space or any punctuation, so `Retracted—a flare star` is a withdrawal and `un-cancelled` isn't. The line is never passed along a thread.
- A withdrawal isn't a request, and needs only a name. A quotation of just its other lines isn't a repeat, since they never reach its thread. An equinox among them still refuses the same writer's requests.
- Only known labels count when a paragraph's first labeled lines are looked for. So `Status`, `Reason` and `Target` lines, in that order, are all about that target.
- If one text gives a name twice, the lower is the newer. So a mail can withdraw a target and revise it below.
- The older requests that have to expire before a renewal include the ones that are set aside.
- The `see also` note of an entry under SET ASIDE goes by the threads of the mails that it lists, withdrawals included.

### Threads and quotations
- A thread is found by Message-ID, In-Reply-To and References, and never by subject. A missing field comes from the thread's latest earlier mail about that target, or else from the next one. A value of over 200 bytes isn't passed on, so that a long thread can't fill memory with it. An equinox goes with its coordinates however long it is.
- A reply that names no target is about its thread's only target. If the thread has several, the reply is refused.
- A reply can correct a refused request. The correction is judged as a request, and the faulty mail stays in the refused list.
- A mail whose Date is missing or has no known zone is undated, even if it answers a dated one.
- A copied header's From line needs a Sent, Date, To, Cc, Subject or Reply-To line among the next three that aren't blank. The header reaches up and down to another From, to one of a request's labels, or to a blank line, unless it's double-spaced. A line with a label of its own, such as `Contact: ann@example.org`, isn't a wrapped part of the From line.
- A quoted or forwarded `Status` line is a repeat only if the thread gave the same word for the same target.
- If a quotation has just the coordinates, expiry and Status that a mail in its thread wrote for that target, it gets the rest of its position and expiry from that mail, or from the oldest of several. So quoting a reply makes a copy of it.
- A copy is found once the threads have filled its gaps and its request's. Its name may differ in case and spaces, and `revised`, `corrected` and `renewed` count as one Status. Its own priority doesn't count, though its thread may pass that on to a mail that has none.
- An attached mail's text is its own. But if it has a revision, and another mail has the same ids and Date and says the same, it counts as quoted. So a revision isn't replaced by its own forward, as long as it has a Message-ID.

### Mailboxes and digests
- A mail's Content-Length decides where it ends, as in mutt and Dovecot. Since a sender can forge it, any mails that start inside that length are read too, and listed as attached to it.
- A mailbox has to end with a line break, or its last mail counts as cut short.
- A mail that's cut short or badly encoded is refused whole, as is attached mail that's nested more than 10 deep. An attached mail that's badly encoded takes its cover note with it, but not the mails attached beside it.
- Attachments that aren't mail aren't read, and nor is HTML that an `s`, a `strike`, a `del` or an element's own `style` strikes out.
- "Digests" and "indigestion" don't have the word "digest". A line of hyphens with a space before or after it doesn't begin a mail. A digest's closing lines are part of its last mail.

### HTML
- In HTML, a `p`, a heading, a list, a table or a quotation is a paragraph of its own, unless it's a `p` that has a cell to itself. Each `div`, row or list item is only a line.
- A superscript is a `sup`, or an element whose own `style` raises it with `super`. A `^` before a label is ignored, so a whole line that's set as a superscript is still read.
- In an HTML table, after a coordinate or an expiry that has a cell to itself, as in `Dec: | +90 | 30`, a cell runs on if it has no label, and at most one word without a digit. A one-word remark there gets the request refused. After a cell that has both label and value, or an empty one where the value should be, any cell runs on. A `<br>` anywhere between the two texts ends the value.
- A cell whose text is all in one `p` or `div` runs on as it would without it, and one with several doesn't. But the `p` or `div` still begins a new line for a cell that has a label, and still ends a line such as `Target: A` or `Epoch: B1950`. Otherwise a retraction or an equinox could be lost.
- In an HTML table, a cell that begins with a known label isn't taken as the value of the label before it. So `Position: | RA: 5h` gives a right ascension.
