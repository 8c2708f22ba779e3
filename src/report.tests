// Reads the whole program's report, for its wording and its order.
import server/scenarios { run_command }
import ./command { dark_night, kitt_peak, lists, reasons, with_tool }
import ./mailboxes { Body, Parent, Wrapping, expiring, message, sn_ab, wrapped }
import ./printed { listed_mails }

test "duplicates are merged, and every mail is listed" with scenarios {
  mailbox = message(sn_ab)
    + message(expiring(sn_ab, "2027-01-08 04:00") + "\nPriority: high")
    + message(sn_ab.replace("05:34", "25:34"))
    + message(sn_ab.replace("05:34", "25:34"))
    + message("Clear skies!")

  with_tool(() => {
    expect lists(mailbox) == """
      ACCEPTED (1)
      SN 2027ab  05:34:31.94 +22:00:52.2  priority high
        best     2027-01-08 03:59, airmass 1.12, 153.8° from a 0% moon (needs 10.0°)
        usable   2027-01-08 02:00 to 2027-01-08 03:59
        expires  2027-01-08 04:00, the earliest given (mail 1 has 2027-01-09 12:00)
        mail     1, 2
        note     see also refused mail 3, 4

      REFUSED (1)
      SN 2027ab
        reason   right ascension "25:34:31.94" is outside 0 to 24 hours
        mail     3, 4

      NO REQUEST FOUND (1)
      mail 5: Alert

      """
  })
}

test "each reason is put into words" with scenarios {
  with_tool(() => {
    expect reasons(message(expiring(sn_ab, "2027-01-07 00:00")))
      == ["it expires before the window opens"]
    expect reasons(message(sn_ab.replace("+22", "-70")))
      == ["it's below the horizon for the whole window"]
    expect reasons(message(sn_ab.replace("+22", "-30")))
      == ["it's never below airmass 2: at best airmass 2.12, at 2027-01-08 05:52"]
    expect reasons(message(expiring(sn_ab, "2027-01-08 05:00").replace("05:34", "12:00")))
      == ["it expires before it gets below airmass 2, at 2027-01-08 07:49"]
    expect reasons(
      message(expiring(sn_ab, "2027-01-23 00:00")),
      dark_night.replace("01-08", "01-22"),
    )[0].ends_with("from a 100% moon (needs 60.0°)")
    expect reasons(message(sn_ab.replace("+22", "+92")))
      == ["declination \"+92:00:52.2\" is outside -90 to +90 degrees"]
    expect reasons(message(sn_ab.replace("05:34:31.94", "5.57")))
      == ["right ascension \"5.57\" doesn't say whether it's in hours or degrees"]
    expect reasons(message(sn_ab.replace("Expires", "Seen"))) == ["no expiry is given"]
    expect reasons(message("{sn_ab}\nRA: 6h")) == ["more than one right ascension is given"]
    expect reasons(message(expiring(sn_ab, "soon"))) == ["expiry \"soon\" can't be read"]
    expect reasons(message(expiring(sn_ab, "6h"))) == ["expiry \"6h\" has no date to count from"]
    expect reasons(message(sn_ab, "Content-Transfer-Encoding: rot13\n"))
      == ["it's damaged: a part's Content-Transfer-Encoding isn't known"]
  })
}

test "a name that's listed at two positions is pointed out, even if one is refused" with scenarios {
  with_tool(() => {
    report = lists(message(sn_ab) + message(sn_ab.replace("+22", "-70")))
    expect report.count("  note     this name is also listed at 1 other position\n") == 2
  })
}

test "daylight in the window is pointed out" with scenarios {
  with_tool(() => {
    expect not run_command("- {kitt_peak} {dark_night}").stdout.contains("the sun is up")
    wrong_sign = kitt_peak.replace("-111", "111")
    expect run_command("- {wrong_sign} {dark_night}").stdout.contains("the sun is up")
  })
}

test "so is the first minute of it" with scenarios {
  // The sun's center sets at about 00:37 UTC.
  with_tool(() => {
    dusk = "- {kitt_peak} {dark_night}"
    expect run_command(dusk.replace("02:00", "00:30")).stdout.contains("the sun is up")
    expect not run_command(dusk.replace("02:00", "00:45")).stdout.contains("the sun is up")
  })
}

test "the heading states the site, the window in UTC, the messages and the tolerance"
    with scenarios {
  local_night = "--start 2027-01-07T19:00-07:00 --end 2027-01-08T06:00-07:00"
  with_tool(() => {
    run = run_command(
      "- {kitt_peak} {local_night}",
      input: message(sn_ab) + wrapped(sn_ab, :forwarded, ""),
    )
    expect run.stdout.cut_text("\n\n").0 == """
      Site   latitude 31.96°, longitude -111.6° east
      Night  2027-01-08 02:00 to 2027-01-08 13:00 (all times are UTC)
      Mail   2 messages, merged by name within 5 arcsec
      """
  })
}

test "the mail with the latest expiry is named" with scenarios {
  mailbox =
    ["01-10", "01-11", "01-09"].map(day => message(expiring(sn_ab, "2027-{day} 00:00"))).join("")
  with_tool(() => {
    expect printed.entries(lists(mailbox))[0].values("expires")
      == ["2027-01-09 00:00, the earliest given (mail 2 has 2027-01-11 00:00)"]
  })
}

test "an empty mailbox has empty lists" with scenarios {
  with_tool(() => { expect lists("") == "ACCEPTED (0)\n\nREFUSED (0)\n" })
}

test "a mail can't send codes to the terminal" with scenarios {
  with_tool(() => {
    expect lists(message("Target: \u{1b}[2J\nRA: \u{1b}c")).count("\u{fffd}") == 2
  })
}

test "every mail is in the report, and no bad coordinate is accepted" (
  mails: List<(Body, Parent, Wrapping)>,
) with scenarios {
  var mailbox = ""
  for index, (body, parent, wrapping) in mails {
    headers = "Message-ID: <{index + 1}@a>\nIn-Reply-To: <{parent}@a>\n"
    mailbox.add(wrapped(body.text, wrapping, headers))
  }

  with_tool(() => {
    report = lists(mailbox)
    expect listed_mails(report) == Set.of(List.filled_by(mails.size, index => index + 1))
    for number in listed_mails(report.cut_text("REFUSED").0) {
      expect mails[number - 1].0 is not :out_of_range
      expect mails[number - 1].2 is :plain | :forwarded
    }
  })
}

test "a cover note and its attached mail are each listed" with scenarios {
  mailbox = wrapped("Thanks!", :forwarded, "")
    + wrapped(sn_ab, :forwarded_badly_encoded, "")
    + wrapped(sn_ab, :badly_encoded, "")
  with_tool(() => {
    expect lists(mailbox) == """
      ACCEPTED (0)

      REFUSED (2)
      mail 2, attached: (no subject)
        reason   it's damaged: a part's Content-Transfer-Encoding isn't known
      mail 3: Alert
        reason   it's damaged: a part's Content-Transfer-Encoding isn't known

      NO REQUEST FOUND (3)
      mail 1, cover note: Alert
      mail 1, attached: Inner
      mail 2, cover note: Alert

      """
  })
}

test "two targets with the same flaw are each listed" with scenarios {
  with_tool(() => {
    entries = printed.entries(lists(message("Target: GRB 270107A\nTarget: GRB 270107B")))
    expect entries.map(entry => entry.heading) == ["GRB 270107A", "GRB 270107B"]
  })
}

test "a merged target is printed at the position of its newest mail, wherever that's filed"
    with scenarios {
  older = message(sn_ab, "Date: 7 Jan 2027 10:00 +0000\n")
  newer = message(
    sn_ab.replace("SN 2027ab", "sn2027AB").replace("52.2", "55.5"),
    "Date: 7 Jan 2027 11:00 +0000\n",
  )
  with_tool(() => {
    for mailbox in [older + newer, newer + older] {
      expect lists(mailbox).starts_with("ACCEPTED (1)\nsn2027AB  05:34:31.94 +22:00:55.5\n")
      expect lists(mailbox.replace("+22", "-70"))
        .contains("REFUSED (1)\nsn2027AB  05:34:31.94 -70:00:55.5\n")
    }
  })
}

test "every usable span is printed" with scenarios {
  arctic = "--latitude 78 --longitude 0 --start 2027-01-07T12:00 --end 2027-01-08T12:00"
  with_tool(() => {
    run = run_command(
      "- {arctic}",
      input: message("Target: A\nCoords: 19h +35\nExpires: 2028-01-01"),
    )
    expect run.stdout.lines().filter(line => line.starts_with("  usable")) == [
      "  usable   2027-01-07 12:00 to 2027-01-07 19:17",
      "  usable   2027-01-08 04:27 to 2027-01-08 12:00",
    ]
  })
}

test "accepted targets are in order of their best times" with scenarios {
  // That's not the order of their mails, names, expiries, priorities or first usable minutes.
  mailbox = message("Target: A\nCoords: 8h +60\nExpires: 2027-01-09\nPriority: high")
    + message("Target: C\nCoords: 7h -20\nExpires: 2027-01-11\nPriority: low")
    + message("Target: B\nCoords: 9h +30\nExpires: 2027-01-10")
  with_tool(() => {
    expect lists(mailbox).lines().filter(line => line.contains("  0")).map(line => line[..1])
      == ["C", "A", "B"]
  })
}
