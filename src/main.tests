// These tests run the real main on a simulated machine.
import server/scenarios
import ./command { complaint, dark_night, kitt_peak, lists, reasons, with_tool }
import ./mailboxes { Wrapping, at_cd, attaching, expiring, message, posted, sn_ab, wrapped }
import ./printed

test "a reply that shortens the expiry can get the alert refused" with scenarios {
  mailbox = message(sn_ab, "Message-ID: <1@a>\n")
    + message("Expires: 2027-01-08 01:00", "References: <1@a>\n")
  with_tool(() => {
    expect lists(mailbox).starts_with("ACCEPTED (0)")
    expect reasons(mailbox) == ["it expires before the window opens"]
  })
}

test "--tolerance decides what's merged" with scenarios {
  mailbox = message(sn_ab) + message(sn_ab.replace("52.2", "59.2"))
  with_tool(() => {
    expect lists(mailbox).starts_with("ACCEPTED (2)")
    expect lists(mailbox, "{dark_night} --tolerance 7").starts_with("ACCEPTED (1)")
  })
}

test "a mail with a Content-Length isn't split at a sentence that looks like a separator"
    with scenarios {
  body = "From 03:00:00 on 8 Jan 2027 it's well placed.\n{sn_ab}"
  with_tool(() => {
    expect lists(message(body, "Content-Length: {body.size + 1}\n")) == lists(message(sn_ab))
  })
}

test "a bad mailbox or option is an error" with scenarios {
  with_tool(() => {
    expect complaint("x {kitt_peak} {dark_night}") == "urgent: \"x\": no such file or folder"
    expect complaint("notes {kitt_peak} {dark_night}").starts_with("urgent: the file isn't an mbox")
    expect complaint("- --latitude 91 --longitude 0 {dark_night}").contains("from -90 to 90")
    expect complaint("- {kitt_peak} {dark_night} --tolerance -1").contains("can't be negative")
    expect complaint("- {kitt_peak} --start dusk --end dawn").contains("--start has to be a time")
    expect complaint("- {kitt_peak} --start 2027-01-08 --end 2027-01-08").contains("after --start")
    expect complaint("- {kitt_peak} --start 2027-01-08 --end 2028-01-08").contains("24 hours")
    expect complaint("- {kitt_peak} --start 2027-01-08 --end 2027-01-09T00:01").contains("24 hours")
  })
}

test "a mailbox that ends in the middle of a number doesn't send me to another place"
    with scenarios {
  mailbox = message("Target: A\nExpires: 2027-01-09\nRA: 6h\nDec: +35")
  with_tool(() => {
    expect reasons(mailbox.cut_text("5\n").0)
      == ["it's damaged: the mailbox ends in the middle of a line"]
  })
}

test "wherever a mailbox is cut, what's accepted is as it was sent" with scenarios {
  first = message("Target: B\nCoords: 6h +30\nExpires: 2027-01-08 09:30")
  lines = expiring(sn_ab, "2027-01-09 06:30").lines()
  last = each(0..lines.size)
  body = (lines[..last] + lines[last + 1..] + [lines[last]]).join("\n")
  mailbox = first + wrapped(body, each(Wrapping.plain, Wrapping.forwarded), "")
  with_tool(() => {
    whole = printed.entries(lists(mailbox))
    expect whole.count(entry => entry.section == "ACCEPTED") == 2

    // Until the second mail has begun, the cut could be in the first.
    for size in first.size + mailbox.lines()[0].size..mailbox.size {
      accepted = printed.entries(lists(mailbox[..size])).filter(each => each.section == "ACCEPTED")
      expect accepted.all(entry => whole.has(entry))
      expect accepted.any(entry => entry.heading.starts_with("B "))
    }
  })
}

// A mail whose Content-Length ends where the mails after it do.
fn swallowing(body: Str, headers: Str, victims: Str) -> Text {
  message(body, "{headers}Content-Length: {body.size + victims.size + 1}\n") + victims
}

test "a false Content-Length doesn't hide the next mail" with scenarios {
  mailbox =
    swallowing("--b\n\nHello\n--b--", "Content-Type: multipart/mixed; boundary=b\n", message(sn_ab))
  with_tool(() => { expect lists(mailbox).starts_with("ACCEPTED (1)\nSN 2027ab") })
}

test "whatever Content-Length a mail gives, the mails after it are read" with scenarios {
  (body, headers) = each(
    ("From 03:00:00 on 8 Jan 2027 it's clear.", ""),
    ("Hello", "Content-Transfer-Encoding: rot13\n"),
    ("<s>", "Content-Type: text/html\n"),
    ("Hello", "Content-Type: image/png\n"),
  )
  later = message(sn_ab)
    + message(
      "Target: B=0ARA: 6h=0ADec: +30=0AExpires: 2027-01-09",
      "Content-Transfer-Encoding: quoted-printable\n",
    )
    + message("Thanks!").replace("Alert", "The last")
  with_tool(() => {
    for length in 0..=body.size + later.size + 3 {
      report = lists(message(body, "{headers}Content-Length: {length}\n") + later)
      expect report.starts_with("ACCEPTED (2)\n") and report.ends_with(": The last\n")
    }
  })
}

test "a duplicate with its name in bold is merged, and gives its earlier expiry" with scenarios {
  bold = expiring(sn_ab, "2027-01-07 00:00").replace("Target:", "*Target:*")
  with_tool(() => {
    expect lists(message(sn_ab) + message(bold)).starts_with("ACCEPTED (0)")
  })
}

test "a cover note can shorten the expiry of a forward that has no Message-ID" with scenarios {
  with_tool(() => {
    expect reasons(attaching("Expires: 2027-01-08 01:00", ["\n{sn_ab}"]))
      == ["it expires before the window opens"]
  })
}

test "a Status and a Priority above a Target are that target's" with scenarios {
  first = expiring(sn_ab, "2027-01-08 12:00")
  second = expiring(at_cd, "2027-01-08 06:00")
  text =
    "Status: confirmed\nPriority: low\n{first}\n\nStatus: withdrawn\nPriority: urgent\n{second}"
  with_tool(() => {
    expect lists(posted(1, text)) == """
      ACCEPTED (1)
      SN 2027ab  05:34:31.94 +22:00:52.2  priority low
        best     2027-01-08 05:52, airmass 1.01, 152.6° from a 0% moon (needs 10.1°)
        usable   2027-01-08 02:00 to 2027-01-08 10:21
        expires  2027-01-08 12:00
        mail     1

      REFUSED (0)

      SET ASIDE (1)
      AT 2027cd
        reason   withdrawn by mail 1
        mail     1

      """
  })
}
