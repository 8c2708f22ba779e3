import server/scenarios
import ./command { lists, reasons, with_tool }
import ./mail { own_drafts, quoted_drafts, read, values }
import ./mailboxes { at_cd, expiring, message, posted, sn_ab }

expect split("a\n> b\n> > c\n>> d\ne\n>f") == Layers { own: "a\ne\n", quoted: ["c\nd\n", "b\nf\n"] }
expect split("") == Layers { own: "", quoted: [] }

test "a copied header begins an older layer" {
  expect split("a\nFrom: Ann\nSent: today\nb\nFrom: b@x\nDate: today\nc")
    == Layers { own: "a\n", quoted: ["From: b@x\nDate: today\nc\n", "From: Ann\nSent: today\nb\n"] }
}

expect split("> From: Ann\n> To: Bo\na").own == "a\n"
expect split("Target: A\nFrom: the Swift team\nRA: 1h").quoted == []

test "a Subject line that's beyond a header doesn't make it a copied one" {
  between = each("", "RA: 1h", "From: Bo")
  expect split("From: ZTF\nDate: today\n{between}\nSubject: a flare").own.starts_with("From: ZTF")
}

// What comes before and after each line of a mail, as various programs write it.
table Layout    | start: Str        | end: Str             | type_name: Str {
  plain         | ""                | "\n"                 | "plain"
  double_spaced | ""                | "\r\n\r\n"           | "plain"
  breaks        | ""                | "<br>\n"             | "html"
  divisions     | "<div>"           | "</div>\n"           | "html"
  paragraphs    | "<p>"             | "</p><p>&nbsp;</p>"  | "html"
  rows          | "<table><tr><td>" | "</td></tr></table>" | "html"
}

fn laid_out(text: Str, layout: Layout) -> Text {
  body = text.lines().map(line => "{layout.start}{line}{layout.end}").join("")
  "Content-Type: text/{layout.type_name}; charset=utf-8\n\n{body}"
}

test "what's below a copied header is older mail, and nothing above it is, in any layout" {
  sender = each(
    "Ann",
    "Alerts\n[mailto:bounces+ann=example.org@example.net]",
    "alerts@example.net On Behalf\nOf Ann\nSmith",
  )
  next = each("Sent", "Date", "To", "Cc", "Subject", "Reply-To")
  last = if sender.has('@') { "" } else { each("Sent: x\n", "Subject: x\n") }
  own = "Target: A\nFrom: the Swift team\nRA = 1h\nDate: today\nDec: +1"
  mail = read(1, laid_out("{own}\nFrom: {sender}\n{next}: x\n{last}RA: 2h", each(Layout.all)))
  expect values(mail) == ["A", "1h", "+1"]
  expect quoted_drafts(mail).flat_map(draft => draft.values(:right_ascension)) == ["2h"]
}

// What a writer may put among a request's lines, without forwarding anything.
table Aside | text: Str {
  start     | "From: 03:00 UT"
  end       | "To: 05:00 UT"
  survey    | "From: the ZTF\nteam"
  date      | "Date: 2027-01-07"
  contact   | "Contact: ztf@example.org"
  colleague | "Cc: bo@example.org"
  answers   | "Reply-To: ztf@example.org"
  prose     | "It's fading."
  blank     | ""
  quotation | "> Subject: ToO"
}

// The headers that mail programs copy above a forwarded text.
table CopiedHeader | text: Str {
  address          | "From: ann@example.org\nDate: today"
  wrapped_address  | "From: Ann\nSmith\n[mailto:ann@example.org]\nTo: Bo"
  sent             | "From: Ann\nSent: today"
  subject          | "From: Ann\nSubject: ToO"
  subject_first    | "Subject: ToO\nDate: today\nFrom: Ann\nTo: Bo"
  late_sent        | "From: Ann\nTo: Bo\nSent: today"
  late_subject     | "From: Ann\nDate: today\nTo: Bo; Cy;\nDi; Ed;\nFlo;\nGus\nImportance: High\nSubject: ToO"
}

test "a writer's lines stay their own, and only those below a real header are older mail" (
  asides: [List<Aside>; 6],
  header: CopiedHeader,
  layout: Layout,
) {
  own = ["Target: A", "Status: retracted", "RA: 1h", "Target: B", "Expires: 6h", "Equinox: B1950"]
  var text = ""
  for at, line in own {
    text.add("{line}\n{asides[at].map(aside => "{aside.text}\n").join("")}")
  }

  mail = read(1, laid_out("{text}{header.text}\n\nTarget: C\nRA: 2h", layout))
  expect own_drafts(mail) == read(1, "\n{own.join("\n")}").drafts
  expect quoted_drafts(mail).map(draft => draft.lines.map(line => line.value)) == [["C", "2h"]]
}

test "a reply can shorten the expiry above an alert that it copies in HTML" with scenarios {
  reply = "Expires: 2027-01-08 01:00\nFrom: Ann\nSent: today\n{sn_ab}"
  mailbox = message(sn_ab, "Message-ID: <1@a>\n") + message(
    reply.lines().map(line => "<div>{line}</div>").join(""),
    "References: <1@a>\nContent-Type: text/html\n",
  )
  with_tool(() => {
    expect reasons(mailbox) == ["it expires before the window opens"]
  })
}

test "a writer's own From and To lines don't lose the expiry below them" with scenarios {
  reply = "Status: revised\nFrom: 03:00 UT\nTo: 05:00 UT\nExpires: 2027-01-08 05:00"
  with_tool(() => {
    expect lists(posted(1, expiring(sn_ab, "2027-01-08 12:00")) + posted(2, reply, answers: 1))
      == """
        ACCEPTED (1)
        SN 2027ab  05:34:31.94 +22:00:52.2
          best     2027-01-08 04:59, airmass 1.03, 153.2° from a 0% moon (needs 10.1°)
          usable   2027-01-08 02:00 to 2027-01-08 04:59
          expires  2027-01-08 05:00
          mail     2
          note     replaces mail 1

        REFUSED (0)

        SET ASIDE (1)
        SN 2027ab
          reason   replaced by mail 2
          mail     1

        """
  })
}

test "a writer's own From and Date lines don't move a retraction to the next target"
    with scenarios {
  both = "{expiring(sn_ab, "2027-01-08 12:00")}\n\n{expiring(at_cd, "2027-01-08 06:00")}"
  reply = """
    Target: SN 2027ab
    From: ZTF
    Date: 2027-01-07
    Status: retracted

    Target: AT 2027cd
    Priority: high

    From: Duty desk
    Sent: Thursday, January 7, 2027 9:00 AM

    {both}
    """
  with_tool(() => {
    expect lists(posted(1, both) + posted(2, reply, answers: 1)) == """
      ACCEPTED (1)
      AT 2027cd  08:00:00.00 +10:00:00.0  priority high
        best     2027-01-08 05:59, airmass 1.28, 164.3° from a 0% moon (needs 10.1°)
        usable   2027-01-08 04:16 to 2027-01-08 05:59
        expires  2027-01-08 06:00
        mail     1, 2

      REFUSED (0)

      SET ASIDE (1)
      SN 2027ab
        reason   withdrawn by mail 2
        mail     1, 2

      """
  })
}
