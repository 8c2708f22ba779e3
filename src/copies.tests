// Tries quotations and forwards of requests on the whole program.
import server/scenarios
import ./command { lists, with_tool }
import ./mailboxes {
  Parent, as_text_forward, at_cd, attaching, expiring, ids_and_date, message, posted, quoting,
  sn_ab, sn_ab_entry,
}
import ./printed { mails_of }

test "forwarding a renewal, or the alert that it renewed, doesn't get it refused" with scenarios {
  renewal = expiring(sn_ab, "2027-01-08 12:00")
  first = expiring(sn_ab, "2027-01-07 09:30")
  mailbox = posted(1, first)
    + posted(2, renewal)
    + posted(3, as_text_forward(renewal))
    + posted(4, as_text_forward(first))
  with_tool(() => {
    expect lists(mailbox) == """
      ACCEPTED (1)
      {sn_ab_entry.replace("01-09", "01-08")}
        mail     2, 3
        note     replaces mail 1, 4

      REFUSED (0)

      SET ASIDE (1)
      SN 2027ab
        reason   replaced by mail 2
        mail     1, 4

      """
  })
}

test "forwarding or quoting a request that shortens a revision doesn't set it aside"
    with scenarios {
  revised = posted(1, "{expiring(sn_ab, "2027-01-08 12:00")}\nPriority: urgent")
    + posted(2, "Status: revised\nExpires: 2027-01-09 12:00", answers: 1)
  sooner = expiring(sn_ab, "2027-01-08 04:00")
  reply = "Expires: 2027-01-08 04:00\nPriority: high, as it's fading fast"
  later = each(
    posted(3, sooner) + posted(4, as_text_forward(sooner)),
    posted(3, reply, answers: 2) + posted(4, quoting(reply.replace("s f", "s\nf")), answers: 3),
  )
  with_tool(() => {
    expect lists(revised + later) == """
      ACCEPTED (1)
      SN 2027ab  05:34:31.94 +22:00:52.2  priority urgent
        best     2027-01-08 03:59, airmass 1.12, 153.8° from a 0% moon (needs 10.0°)
        usable   2027-01-08 02:00 to 2027-01-08 03:59
        expires  2027-01-08 04:00, the earliest given (mail 2 has 2027-01-09 12:00)
        mail     2, 3, 4
        note     replaces mail 1

      REFUSED (0)

      SET ASIDE (1)
      SN 2027ab
        reason   replaced by mail 2
        mail     1

      """
  })
}

// A mail about SN 2027ab. One that begins a thread gives a whole request.
data Turn { parent: Parent, place: Place?, expiry: Expiry?, says: Says }

table Place | text: Str {
  first     | "05:34:31.94 +22:00:52.2"
  refined   | "05:34:31.94 +22:00:53.2"
  far       | "08:00:00.00 +10:00:00.0"
}

// The mails are sent from 09:00 on the 7th.
table Expiry | text: Str {
  at_once    | "2027-01-07 09:30"
  by_day     | "2027-01-07 11:30"
  by_night   | "2027-01-08 04:00"
  later      | "2027-01-09 12:00"
}

table Says  | text: Str {
  nothing   | ""
  confirmed | "Status: confirmed"
  revised   | "Status: revised"
  retracted | "Status: retracted"
}

fn Turn.answers(self, number: Int) -> Int? {
  if 0 < @parent < number { @parent } else { none }
}

// Its first line can be wrapped, so that a quotation of it isn't dropped as a repeat.
fn Turn.text(self, number: Int) -> Text {
  is_whole = @answers(number) is none
  var text = "Priority: soon, please\nPriority: urgent"
  if is_whole { text.add("\nTarget: SN 2027ab") }
  if is_whole or @place is not none { text.add("\nCoords: {(@place else :first).text}") }
  if is_whole or @expiry is not none { text.add("\nExpires: {(@expiry else :at_once).text}") }
  if not is_whole or @says is not :retracted { text.add("\n{@says.text}") }
  text
}

fn expect_copies_change_nothing(turns: [Turn]) {
  texts = List.filled_by(turns.size, at => turns[at].text(at + 1))
  stored = List.filled_by(turns.size, at => posted(at + 1, texts[at], turns[at].answers(at + 1)))
  number = turns.size + 1
  window = "--start 2027-01-08T03:55 --end 2027-01-08T04:05"
  before = lists(stored.join(""), window)
  for at, text in texts {
    if text.contains("retracted") { continue }
    var copies: List<Text> = [posted(number, quoting(text.replace(", ", ",\n")), answers: at + 1)]
    copies.push(attaching("", [stored[at]], ids_and_date(number)))
    if text.contains("Target") { copies.push(posted(number, as_text_forward(text))) }
    for added in copies {
      after = lists(stored.join("") + added, window).cut_text("\nNO REQUEST FOUND").0
      expect after.contains(", {number}\n") and after.replace(", {number}\n", "\n") == before
    }
  }
}

test "forwarding or quoting any request only adds a mail to the report's lists" (turns: [Turn; 5])
    with scenarios {
  with_tool(() => expect_copies_change_nothing(turns))
}

test "a copy has its request's name, position and expiry, and no other Status" with scenarios {
  revision = expiring(sn_ab, "2027-01-08 12:00")
  revised = posted(1, sn_ab) + posted(2, "{revision}\nStatus: revised")
  (text, is_copy) = each(
    (expiring(sn_ab, "2027-01-08 05:00 -0700").replace("SN 2027ab", "sn2027AB"), true),
    ("{revision}\nStatus: corrected\nPriority: urgent", true),
    (revision.replace("52.2", "52.3"), false),
    (expiring(sn_ab, "2027-01-08 12:01"), false),
    ("{revision}\nStatus: retracted", false),
  )
  with_tool(() => {
    [kept, aside] =
      printed.entries(lists(revised + posted(3, as_text_forward(text)))) else panic("there are two")
    expect kept.heading == "SN 2027ab  05:34:31.94 +22:00:52.2"
    expect (mails_of(kept), mails_of(aside)) == if is_copy { ([2, 3], [1]) } else { ([2], [1, 3]) }
  })
}

test "quoting a reply that has gaps doesn't undo the renewal before it" with scenarios {
  reply = "Expires: 2027-01-08 04:00\nPriority: high, as it's fading fast"
  mailbox = posted(1, expiring(sn_ab, "2027-01-07 09:30"))
    + posted(2, "Dec: +22:00:53.2\nExpires: 2027-01-08 12:00", answers: 1)
    + posted(3, reply, answers: 2)
    + posted(4, quoting(reply.replace("s f", "s\nf")), answers: 3)
  with_tool(() => {
    expect printed.entries(lists(mailbox)).map(entry => (entry.section, mails_of(entry)))
      == [(Text("ACCEPTED"), [2, 3, 4]), (Text("SET ASIDE"), [1])]
  })
}

test "a revision that's forwarded as an attachment doesn't replace its original" with scenarios {
  text = each("Status: revised\nExpires: 20 hours", "Status: withdrawn\n{sn_ab}\nStatus: revised")
  revision = posted(2, "Target: SN 2027ab\n{text}", answers: 1)
  original = each(revision, attaching("", [revision, posted(9, "Thanks!")]))
  with_tool(() => {
    report = lists(
      posted(1, expiring(sn_ab, "2027-01-08 12:00"))
        + original
        + attaching("", [revision], ids_and_date(3))
    )
    expect mails_of(printed.entries(report)[0]) == [2, 3]
    expect report.contains("  reason   replaced by mail 2\n")
  })
}

test "the attached revision is listed with its original, and its cover note apart" with scenarios {
  revision = posted(2, "Status: revised\nExpires: 2027-01-09 12:00", answers: 1)
  mailbox = posted(1, expiring(sn_ab, "2027-01-08 12:00"))
    + revision
    + attaching("See the attached.", [revision], ids_and_date(3))
  with_tool(() => {
    expect lists(mailbox) == """
      ACCEPTED (1)
      {sn_ab_entry}
        mail     2, 3
        note     replaces mail 1

      REFUSED (0)

      SET ASIDE (1)
      SN 2027ab
        reason   replaced by mail 2
        mail     1

      NO REQUEST FOUND (1)
      mail 3, cover note: Alert

      """
  })
}

test "a reply that only quotes the alert is listed as having no request" with scenarios {
  quoted = sn_ab.lines().map(line => "> {line}").join("\n")
  mailbox =
    message(sn_ab, "Message-ID: <1@a>\n") + message("Never mind.\n{quoted}", "References: <1@a>\n")
  with_tool(() => {
    expect lists(mailbox).ends_with("NO REQUEST FOUND (1)\nmail 2: Alert\n")
  })
}

test "a quotation that wraps a line is a copy, and an exact one is a repeat" with scenarios {
  first = expiring(sn_ab, "2027-01-07 09:30").replace("52.2", "40.0")
  reply = "Expires: 2027-01-08 04:00\nPriority: high, as it's fading fast"
  mailbox = posted(1, "{first}\nPriority: urgent")
    + posted(2, "Dec: +22:00:52.2\nExpires: 2027-01-08 12:00", answers: 1)
    + posted(3, reply, answers: 2)
    + posted(4, "Noted.\n\n{quoting(reply.replace("s f", "s\nf"))}", answers: 3)
    + posted(5, "Thanks.\n\n{quoting(reply)}", answers: 3)
  with_tool(() => {
    expect lists(mailbox) == """
      ACCEPTED (1)
      SN 2027ab  05:34:31.94 +22:00:52.2  priority urgent
        best     2027-01-08 03:59, airmass 1.12, 153.8° from a 0% moon (needs 10.0°)
        usable   2027-01-08 02:00 to 2027-01-08 03:59
        expires  2027-01-08 04:00, the earliest given (mail 2 has 2027-01-08 12:00)
        mail     2, 3, 4
        note     replaces mail 1

      REFUSED (0)

      SET ASIDE (1)
      SN 2027ab
        reason   replaced by mail 2
        mail     1

      NO REQUEST FOUND (1)
      mail 5: Alert

      """
  })
}

test "a quoted withdrawal isn't a repeat of another target's" with scenarios {
  first = each("Target: SN 2027ab\nStatus: withdrawn", "Status: withdrawn")
  mailbox = posted(1, "{sn_ab}\n{at_cd}")
    + posted(2, first, answers: 1)
    + posted(3, quoting("Target: AT 2027cd\nStatus: withdrawn"), answers: 1)
  with_tool(() => {
    expect lists(mailbox).contains("\nAT 2027cd\n  reason   withdrawn by mail 3\n")
  })
}

test "a quoted withdrawal is a repeat of its own target's, named or not" with scenarios {
  forms = ["Target: SN 2027ab\nStatus: withdrawn", "Status: Withdrawn, sorry"]
  mailbox = posted(1, sn_ab)
    + posted(2, each(forms), answers: 1)
    + posted(3, quoting(each(forms)), answers: 2)
  with_tool(() => {
    expect lists(mailbox).ends_with("  mail     1, 2\n\nNO REQUEST FOUND (1)\nmail 3: Alert\n")
  })
}
