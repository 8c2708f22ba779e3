// These tests run the real main on a simulated machine.
import server/scenarios { CommandResult, run_command }

const kitt_peak = "--latitude 31.96 --longitude -111.6"
const dark_night = "--start 2027-01-08T02:00 --end 2027-01-08T13:00"
const crab = "Target: SN 2027a\nRA: 05:34:31.94\nDec: +22:00:52.2\nExpires: 2027-01-09 00:00"

fn with_tool(scene: fn()) {
  scenarios.run(main, autostart: false, files: [("notes", "Hello\n")], scene)
}

fn message(body: Str, headers: Str = "") -> Text {
  "From alerts@example.org Thu Jan  7 12:00:00 2027\n{headers}Subject: Alert\n\n{body}\n\n"
}

// Returns the report from its first list on.
fn lists(mailbox: Str, options: Str = dark_night) -> Text {
  run = run_command("- {kitt_peak} {options}", input: mailbox)
  expect run.exit_code == 0 and run.stderr == ""
  run.stdout.cut_text("\n\n").1 else panic("a report has a heading")
}

fn reasons(mailbox: Str, options: Str = dark_night) -> List<Text> {
  lists(mailbox, options)
    .lines()
    .filter_map(line => line.strip_prefix("  reason   ").map(reason => Text(reason)))
}

test "duplicates are merged, and every mail is listed" with scenarios {
  mailbox = message(crab)
    + message(crab.replace("01-09 00:00", "01-08 04:00") + "\nPriority: high")
    + message(crab.replace("05:34", "25:34"))
    + message(crab.replace("05:34", "25:34"))
    + message("Clear skies!")

  with_tool(() => {
    expect lists(mailbox) == """
      ACCEPTED (1)
      SN 2027a  05:34:31.94 +22:00:52.2  priority high
        best     2027-01-08 03:59, airmass 1.12, 153.8° from a 0% moon (needs 10.0°)
        usable   2027-01-08 02:00 to 2027-01-08 03:59
        expires  2027-01-08 04:00, the earliest given (mail 1 has 2027-01-09 00:00)
        mail     1, 2

      REFUSED (1)
      SN 2027a
        reason   right ascension "25:34:31.94" is outside 0 to 24 hours
        mail     3, 4

      NO REQUEST FOUND (1)
      mail 5: Alert

      """
  })
}

test "each reason is put into words" with scenarios {
  with_tool(() => {
    expect reasons(message(crab.replace("01-09", "01-07")))
      == ["it expires before the window opens"]
    expect reasons(message(crab.replace("+22", "-70")))
      == ["it's below the horizon for the whole window"]
    expect reasons(message(crab.replace("+22", "-30")))
      == ["it's never below airmass 2: at best airmass 2.12, at 2027-01-08 05:52"]
    expect reasons(message(crab.replace("05:34", "12:00").replace("01-09 00", "01-08 05")))
      == ["it expires before it gets below airmass 2, at 2027-01-08 07:49"]
    expect reasons(message(crab.replace("01-09", "01-23")), dark_night.replace("01-08", "01-22"))[0]
      .ends_with("from a 100% moon (needs 60.0°)")
    expect reasons(message(crab.replace("+22", "+92")))
      == ["declination \"+92:00:52.2\" is outside -90 to +90 degrees"]
    expect reasons(message(crab.replace("05:34:31.94", "5.57")))
      == ["right ascension \"5.57\" doesn't say whether it's in hours or degrees"]
    expect reasons(message(crab.replace("Expires", "Seen"))) == ["no expiry is given"]
    expect reasons(message("{crab}\nRA: 6h")) == ["more than one right ascension is given"]
    expect reasons(message(crab.replace("2027-01-09 00:00", "soon")))
      == ["expiry \"soon\" can't be read"]
    expect reasons(message(crab.replace("2027-01-09 00:00", "6h")))
      == ["expiry \"6h\" has no date to count from"]
    expect reasons(message(crab, "Content-Transfer-Encoding: rot13\n"))
      == ["it's damaged: a part's Content-Transfer-Encoding isn't known"]
  })
}

test "a reply that shortens the expiry can get the alert refused" with scenarios {
  mailbox = message(crab, "Message-ID: <1@a>\n")
    + message("Expires: 2027-01-08 01:00", "References: <1@a>\n")
  with_tool(() => {
    expect lists(mailbox).starts_with("ACCEPTED (0)")
    expect reasons(mailbox) == ["it expires before the window opens"]
  })
}

test "a reply that only quotes the alert is listed as having no request" with scenarios {
  quoted = crab.lines().map(line => "> {line}").join("\n")
  mailbox =
    message(crab, "Message-ID: <1@a>\n") + message("Never mind.\n{quoted}", "References: <1@a>\n")
  with_tool(() => {
    expect lists(mailbox).ends_with("NO REQUEST FOUND (1)\nmail 2: Alert\n")
  })
}

test "--tolerance decides what's merged" with scenarios {
  mailbox = message(crab) + message(crab.replace("52.2", "59.2"))
  with_tool(() => {
    expect lists(mailbox).starts_with("ACCEPTED (2)")
    expect lists(mailbox, "{dark_night} --tolerance 7").starts_with("ACCEPTED (1)")
  })
}

test "a name that's listed at two positions is pointed out, even if one is refused" with scenarios {
  with_tool(() => {
    report = lists(message(crab) + message(crab.replace("+22", "-70")))
    expect report.count("  note     this name is also listed at 1 other position\n") == 2
  })
}

test "daylight in the window is pointed out" with scenarios {
  with_tool(() => {
    expect not run_command("- {kitt_peak} {dark_night}").stdout.contains("the sun is up")
    wrong_sign = kitt_peak.replace("-111", "111")
    expect run_command("- {wrong_sign} {dark_night}").stdout.contains("the sun is up")
  })
}

test "an empty mailbox has empty lists" with scenarios {
  with_tool(() => { expect lists("") == "ACCEPTED (0)\n\nREFUSED (0)\n" })
}

test "a mail can't send codes to the terminal" with scenarios {
  with_tool(() => {
    expect lists(message("Target: \u{1b}[2J\nRA: \u{1b}c")).count("\u{fffd}") == 2
  })
}

fn complaint(arguments: Str) -> Text {
  run = run_command(arguments)
  expect run.exit_code == 2 and run.stdout == ""
  run.stderr.lines()[0]
}

test "a bad mailbox or option is an error" with scenarios {
  with_tool(() => {
    expect complaint("x {kitt_peak} {dark_night}") == "urgent: \"x\": no such file or folder"
    expect complaint("notes {kitt_peak} {dark_night}").starts_with("urgent: the file isn't an mbox")
    expect complaint("- --latitude 91 --longitude 0 {dark_night}").contains("from -90 to 90")
    expect complaint("- {kitt_peak} {dark_night} --tolerance -1").contains("can't be negative")
    expect complaint("- {kitt_peak} --start dusk --end dawn").contains("--start has to be a time")
    expect complaint("- {kitt_peak} --start 2027-01-08 --end 2027-01-08").contains("after --start")
    expect complaint("- {kitt_peak} --start 2027-01-08 --end 2028-01-08").contains("24 hours")
  })
}

table Body     | text: Str {
  alert        | crab
  other_target | "Target: B\nRA: 6h\nDec: +30\nExpires: 2027-01-08 09:00"
  name_only    | "Target: SN 2027a"
  priority     | "Priority: high"
  sooner       | "Expires: 2027-01-08 03:00"
  moved        | "RA: 7h"
  out_of_range | "Dec: +95"
  quotation    | "> Target: SN 2027a\n> RA: 05:34:31.94"
  prose        | "Thanks!"
}

type Parent = Int where 0 <= it <= 4  // There's no mail 0.

fn listed_mails(report: Str) -> Set<Int> {
  var found = Set<Int>()
  for line in report.lines() {
    numbers = line.trim().strip_prefix("mail ") else continue
    for number in numbers.cut(':').0.split(',') {
      found.add(number.trim().to_int() else panic("a mail is listed by its number"))
    }
  }

  found
}

test "every mail is in the report, and no bad coordinate is accepted" (mails: List<(Body, Parent)>)
    with scenarios {
  var mailbox = ""
  for index, (body, parent) in mails {
    mailbox.add(message(body.text, "Message-ID: <{index + 1}@a>\nIn-Reply-To: <{parent}@a>\n"))
  }

  with_tool(() => {
    report = lists(mailbox)
    expect listed_mails(report) == Set.of(List.filled_by(mails.size, index => index + 1))
    for number in listed_mails(report.cut_text("REFUSED").0) {
      expect mails[number - 1].0 is not :out_of_range
    }
  })
}

test "a merged target is printed at the position of its newest mail, wherever that's filed"
    with scenarios {
  older = message(crab, "Date: 7 Jan 2027 10:00 +0000\n")
  newer = message(
    crab.replace("SN 2027a", "sn2027A").replace("52.2", "55.5"),
    "Date: 7 Jan 2027 11:00 +0000\n",
  )
  with_tool(() => {
    for mailbox in [older + newer, newer + older] {
      expect lists(mailbox).starts_with("ACCEPTED (1)\nsn2027A  05:34:31.94 +22:00:55.5\n")
      expect lists(mailbox.replace("+22", "-70"))
        .contains("REFUSED (1)\nsn2027A  05:34:31.94 -70:00:55.5\n")
    }
  })
}

test "every usable span is printed" with scenarios {
  arctic = "--latitude 78 --longitude 0 --start 2027-01-07T12:00 --end 2027-01-08T12:00"
  with_tool(() => {
    run = run_command(
      "- {arctic}",
      input: message("Target: A\nCoords: 19h +35\nExpires: 2028-01-01"),
    )
    expect run.stdout.lines().filter(line => line.starts_with("  usable")) == [
      "  usable   2027-01-07 12:00 to 2027-01-07 19:17",
      "  usable   2027-01-08 04:27 to 2027-01-08 12:00",
    ]
  })
}

test "accepted targets are in order of their best times" with scenarios {
  // That's not the order of their mails, names, expiries, priorities or first usable minutes.
  mailbox = message("Target: A\nCoords: 8h +60\nExpires: 2027-01-09\nPriority: high")
    + message("Target: C\nCoords: 7h -20\nExpires: 2027-01-11\nPriority: low")
    + message("Target: B\nCoords: 9h +30\nExpires: 2027-01-10")
  with_tool(() => {
    expect lists(mailbox).lines().filter(line => line.contains("  0")).map(line => line[..1])
      == ["C", "A", "B"]
  })
}
