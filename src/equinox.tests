// Tries Equinox and Epoch lines on the whole program.
import server/scenarios
import ./command { lists, reasons, with_tool }
import ./mailboxes { at_cd, at_cd_entry, message, posted, quoting, sn_ab, sn_ab_entry }
import ./printed { has_position }

test "B1950 is refused, until a reply gives both coordinates anew" with scenarios {
  old_place = sn_ab.replace("05:34:31.94", "05:31:31.4").replace("+22:00:52.2", "+21:58:54")
  mailbox = posted(1, "{old_place}\nEquinox: B1950")
    + posted(2, "Priority: high", answers: 1)
    + posted(3, "Sorry, here it is in J2000.\nRA: 05:34:31.94\nDec: +22:00:52.2", answers: 2)
    + posted(4, "{at_cd}\nEquinox: j2000.0\nEpoch: 2027-01-07")
  with_tool(() => {
    expect lists(mailbox) == """
      ACCEPTED (2)
      {sn_ab_entry.replace("52.2\n", "52.2  priority high\n")}
        mail     3
        note     see also refused mail 1, 2
      {at_cd_entry}
        mail     4

      REFUSED (1)
      SN 2027ab
        reason   equinox "B1950" isn't J2000
        mail     1, 2

      """
  })
}

test "another equinox refuses all of its writer's requests, or is a refused follow-up"
    with scenarios {
  targets = [
    sn_ab.replace("SN 2027ab", "A"),
    at_cd.replace("AT 2027cd", "B"),
    sn_ab.replace("SN 2027ab", "C").replace("+22:00:52.2", "+95"),
  ]
  mailbox = posted(1, "Epoch: 1950.0\n\n{targets.join("\n\n")}")
    + posted(2, sn_ab)
    + posted(3, "Equinox: of date", answers: 2)
  with_tool(() => {
    expect lists(mailbox) == """
      ACCEPTED (1)
      {sn_ab_entry}
        mail     2
        note     see also refused mail 3

      REFUSED (4)
      A
        reason   equinox "1950.0" isn't J2000
        mail     1
      B
        reason   equinox "1950.0" isn't J2000
        mail     1
      C
        reason   declination "+95" is outside -90 to +90 degrees
        mail     1
      SN 2027ab
        reason   equinox "of date" isn't J2000
        mail     3

      """
  })
}

test "only J2000 passes as an equinox, and only 1950 fails as an epoch" with scenarios {
  with_tool(() => {
    for value in ["J2000", "j2000.0", "2000", "2000.0", "ICRS", "icrs", "*J2000*"] {
      for label in ["Equinox", "Epoch"] {
        expect lists(message("{sn_ab}\n{label}: {value}")) == lists(message(sn_ab))
        expect lists(message("{label}: {value}")) == lists(message("Thanks!"))
      }
    }

    for value in ["B1950", "b1950.0", "1950", "1950.0"] {
      for label in ["Equinox:", "EPOCH:", "* *Epoch* =", "Equinox (FK4):"] {
        expect reasons(message("{sn_ab}\n{label} {value}")) == ["equinox \"{value}\" isn't J2000"]
      }
    }

    for value in ["J2015.5", "B2000", "2000.5", "(J2000)", "B1950 not J2000", "2027-01-07"] {
      expect reasons(message("{sn_ab}\nEquinox: {value}")) == ["equinox \"{value}\" isn't J2000"]
      expect lists(message("{sn_ab}\nEpoch: {value}")) == lists(message(sn_ab))
    }
  })
}

test "a coordinate's fault comes before the equinox, and other faults after it" with scenarios {
  with_tool(() => {
    for (part, replacement, reason) in [
      ("RA", "Seen", "no right ascension is given"),
      ("Dec", "Seen", "no declination is given"),
      ("+22:00:52.2", "north", "declination \"north\" can't be read"),
      ("Expires", "RA", "more than one right ascension is given"),
      ("Target", "Seen", "equinox \"B1950\" isn't J2000"),
      ("Expires", "Seen", "equinox \"B1950\" isn't J2000"),
    ] {
      expect reasons(message("Equinox: B1950\n{sn_ab.replace(part, replacement)}")) == [reason]
    }
  })
}

test "an equinox refuses its own writer's requests and no other's, wherever it stands"
    with scenarios {
  both = "{sn_ab}\n{at_cd}".lines()
  at = each(0..=both.size)
  stated = (both[..at] + ["Equinox: B1950"] + both[at..]).join("\n")
  other = sn_ab.replace("SN 2027ab", "A")
  with_tool(() => {
    for (upper, lower) in [(stated, other), (other, stated)] {
      for text in [
        "{upper}\n> {lower.replace("\n", "\n> ")}",
        "{upper}\nFrom: a@x\nTo: B\n{lower}",
      ] {
        expect lists(message(text)).starts_with("ACCEPTED (1)\nA ")
        expect reasons(message(text)) == List.filled(2, Text("equinox \"B1950\" isn't J2000"))
      }
    }
  })
}

test "a quoted equinox is a repeat only if its thread has stated it" with scenarios {
  stated = "{sn_ab}\nEquinox: B1950"
  reply = posted(2, "> {each(stated, Text("Equinox: B1950")).replace("\n", "\n> ")}", answers: 1)
  with_tool(() => {
    expect lists(posted(1, stated) + reply).ends_with("NO REQUEST FOUND (1)\nmail 2: Alert\n")
    expect lists(posted(1, sn_ab) + reply).contains("  note     see also refused mail 2\n")
  })
}

type Equinox = unstated | j2000 | b1950 | too_long_to_lend
data Post { has_ra: Bool, has_dec: Bool, equinox: Equinox, is_quoted: Bool }

// Each coordinate has the number of the mail that gave it as its minutes.
fn Post.text(self, number: Int) -> Text {
  var lines: List<Text> = ["Target: A", "Expires: 2027-01-09"]
  if @has_ra { lines.push("RA: 05:{number.zero_pad(2)}") }
  if @has_dec { lines.push("Dec: +22:{number.zero_pad(2)}") }
  lines.push(match @equinox {
    :unstated => ""
    :j2000 => "Equinox: J2000"
    :b1950 => "Equinox: B1950"
    :too_long_to_lend => "Equinox: B1950{", as on the plate".repeat(20)}"
  })

  lines.map(line => if @is_quoted { "> {line}" } else { line }).join("\n")
}

fn Post.is_j2000(self) -> Bool { @equinox is :unstated | :j2000 }

test "no coordinate from a text with another equinox is listed, and no whole J2000 pair is lost" (
  drawn: List<Post>,
) with scenarios {
  posts = drawn.first_items(8)
  mailbox = List.filled_by(posts.size, at => posted(at + 1, posts[at].text(at + 1), answers: 0))
  with_tool(() => {
    givers = printed.entries(lists(mailbox.join(""))).filter(has_position).map(entry => {
      (entry.heading[6..8].to_int() else 0, entry.heading[19..21].to_int() else 0)
    })

    expect givers.all(((ra, dec)) => posts[ra - 1].is_j2000() and posts[dec - 1].is_j2000())
    for at, post in posts {
      if post.has_ra and post.has_dec and post.is_j2000() { expect givers.has((at + 1, at + 1)) }
    }
  })
}

test "an equinox below a withdrawal still refuses its writer's requests" with scenarios {
  text = "Target: A\nStatus: withdrawn\nEquinox: B1950\n{sn_ab}"
  mailbox = posted(1, text) + posted(2, quoting(text), answers: 1)
  with_tool(() => {
    expect reasons(mailbox) == ["equinox \"B1950\" isn't J2000", "withdrawn by mail 1"]
    expect lists(mailbox).ends_with("NO REQUEST FOUND (1)\nmail 2: Alert\n")
  })
}
