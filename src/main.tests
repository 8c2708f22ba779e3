// Tries the command's options, and how it splits the mailbox.
import server/scenarios { run_command }
import ./command { complaint, dark_night, kitt_peak, lists, reasons, with_tool }
import ./mailboxes { Wrapping, at_cd_entry, expiring, message, posted, sn_ab, sn_ab_entry, wrapped }
import ./printed

test "a bad mailbox or option is an error" with scenarios {
  with_tool(() => {
    expect complaint("x {kitt_peak} {dark_night}") == "urgent: \"x\": no such file or folder"
    expect complaint("notes {kitt_peak} {dark_night}").starts_with("urgent: the file isn't an mbox")
    expect complaint("- --latitude 91 --longitude 0 {dark_night}").contains("from -90 to 90")
    expect complaint("- {kitt_peak} {dark_night} --tolerance -1").contains("can't be negative")
    expect complaint("- {kitt_peak} --start dusk --end dawn").contains("--start has to be a time")
    expect complaint("- {kitt_peak} --start 2027-01-08 --end 2027-01-08").contains("after --start")
    expect complaint("- {kitt_peak} --start 2027-01-08 --end 2028-01-08").contains("24 hours")
    expect complaint("- {kitt_peak} --start 2027-01-08 --end 2027-01-09T00:01").contains("24 hours")
  })
}

test "--tolerance decides what's merged" with scenarios {
  mailbox = message(sn_ab) + message(sn_ab.replace("52.2", "59.2"))
  with_tool(() => {
    expect lists(mailbox).starts_with("ACCEPTED (2)")
    expect lists(mailbox, "{dark_night} --tolerance 7").starts_with("ACCEPTED (1)")
  })
}

test "a mailbox in a folder is merged within the tolerance that's given" with scenarios {
  first = sn_ab.replace("SN 2027ab", "sn2027AB").replace("52.2", "45.2")
  mailbox = posted(1, "{first}\nPriority: high")
    + posted(2, "{expiring(sn_ab, "8 Jan 2027 01:00 -0700")}\nPriority: low")
    + posted(3, sn_ab.replace("+22:00:52.2", "-70:00:00"))
  with_tool(() => {
    scenarios.write_file("mail/tonight.mbox", mailbox)
    run = run_command("mail/tonight.mbox {kitt_peak} {dark_night} --tolerance 7")
    expect run.exit_code == 0 and run.stdout == """
      Site   latitude 31.96°, longitude -111.6° east
      Night  2027-01-08 02:00 to 2027-01-08 13:00 (all times are UTC)
      Mail   3 messages, merged by name within 7 arcsec

      ACCEPTED (1)
      SN 2027ab  05:34:31.94 +22:00:52.2  priority high
        best     2027-01-08 05:52, airmass 1.01, 152.6° from a 0% moon (needs 10.1°)
        usable   2027-01-08 02:00 to 2027-01-08 07:59
        expires  2027-01-08 08:00, the earliest given (mail 1 has 2027-01-09 12:00)
        mail     1, 2
        note     this name is also listed at 1 other position

      REFUSED (1)
      SN 2027ab  05:34:31.94 -70:00:00.0
        reason   it's below the horizon for the whole window
        expires  2027-01-09 12:00
        mail     3
        note     this name is also listed at 1 other position

      """
  })
}

test "a request that isn't in a mailbox is an error" with scenarios {
  with_tool(() => {
    run = run_command("- {kitt_peak} {dark_night}", input: "{sn_ab}\n")
    expect run.exit_code == 2 and run.stdout == "" and run.stderr.contains("mbox")
  })
}

test "a mail with a Content-Length isn't split at a sentence that looks like a separator"
    with scenarios {
  body = "From 03:00:00 on 8 Jan 2027 it's well placed.\n{sn_ab}"
  with_tool(() => {
    expect lists(message(body, "Content-Length: {body.size + 1}\n")) == lists(message(sn_ab))
  })
}

test "a mailbox that ends in the middle of a number doesn't send me to another place"
    with scenarios {
  mailbox = message("Target: A\nExpires: 2027-01-09\nRA: 6h\nDec: +35")
  with_tool(() => {
    expect reasons(mailbox.cut_text("5\n").0)
      == ["it's damaged: the mailbox ends in the middle of a line"]
  })
}

test "encoded and flowed mails are read before one that's cut short" with scenarios {
  alternatives = """
    --b
    Content-Type: text/plain; charset=utf-8
    Content-Transfer-Encoding: quoted-printable

    {sn_ab.replace("+22:00:52.2", "+22=C2=B000'=\n52.2\"")}
    --b
    Content-Type: text/html

    {sn_ab.replace("+22", "-22").replace("\n", "<br>\n")}
    --b--
    """
  flowed = "Target: AT 2027cd\nRA: 08 00 00\nDec: +10 \n00 00\nExpires: 2027-01-09 \n12:00"
  mailbox = message(alternatives, "Content-Type: multipart/alternative; boundary=b\n")
    + message(flowed, "Content-Type: text/plain; format=flowed\n")
    + message("Target: SN 2027ef\nExpires: 2027-01-09 12:00\nRA: 06:00:00\nDec: +3").trim_end()
  with_tool(() => {
    expect lists(mailbox) == """
      ACCEPTED (2)
      {sn_ab_entry}
        mail     1
      {at_cd_entry}
        mail     2

      REFUSED (1)
      mail 3: Alert
        reason   it's damaged: the mailbox ends in the middle of a line

      """
  })
}

test "wherever a mailbox is cut, what's accepted is as it was sent" with scenarios {
  first = message("Target: B\nCoords: 6h +30\nExpires: 2027-01-08 09:30")
  lines = expiring(sn_ab, "2027-01-09 06:30").lines()
  last = each(0..lines.size)
  body = (lines[..last] + lines[last + 1..] + [lines[last]]).join("\n")
  mailbox = first + wrapped(body, each(Wrapping.plain, Wrapping.forwarded), "")
  with_tool(() => {
    whole = printed.entries(lists(mailbox))
    expect whole.count(entry => entry.section == "ACCEPTED") == 2

    // Until the second mail has begun, the cut could be in the first.
    for size in first.size + mailbox.lines()[0].size..mailbox.size {
      accepted = printed.entries(lists(mailbox[..size])).filter(each => each.section == "ACCEPTED")
      expect accepted.all(entry => whole.has(entry))
      expect accepted.any(entry => entry.heading.starts_with("B "))
    }
  })
}

// A mail whose Content-Length ends where the mails after it do.
fn swallowing(body: Str, headers: Str, victims: Str) -> Text {
  message(body, "{headers}Content-Length: {body.size + victims.size + 1}\n") + victims
}

test "a false Content-Length doesn't hide the next mail" with scenarios {
  mailbox =
    swallowing("--b\n\nHello\n--b--", "Content-Type: multipart/mixed; boundary=b\n", message(sn_ab))
  with_tool(() => { expect lists(mailbox).starts_with("ACCEPTED (1)\nSN 2027ab") })
}

test "whatever Content-Length a mail gives, the mails after it are read" with scenarios {
  (body, headers) = each(
    ("From 03:00:00 on 8 Jan 2027 it's clear.", ""),
    ("Hello", "Content-Transfer-Encoding: rot13\n"),
    ("<s>", "Content-Type: text/html\n"),
    ("Hello", "Content-Type: image/png\n"),
  )
  later = message(sn_ab)
    + message(
      "Target: B=0ARA: 6h=0ADec: +30=0AExpires: 2027-01-09",
      "Content-Transfer-Encoding: quoted-printable\n",
    )
    + message("Thanks!").replace("Alert", "The last")
  with_tool(() => {
    for length in 0..=body.size + later.size + 3 {
      report = lists(message(body, "{headers}Content-Length: {length}\n") + later)
      expect report.starts_with("ACCEPTED (2)\n") and report.ends_with(": The last\n")
    }
  })
}
