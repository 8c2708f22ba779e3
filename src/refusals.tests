// Tries the "see also refused" note on the whole program.
import server/scenarios
import ./command { lists, with_tool }
import ./mailboxes {
  Body, FarParent, Wrapping, as_text_forward, at_cd, at_cd_entry, attaching, expiring, ids_and_date,
  message, posted, sn_ab, sn_ab_entry, wrapped,
}
import ./printed { has_position, mails_of }

test "a target's entry points to its refused follow-ups" with scenarios {
  mailbox = posted(1, sn_ab)
    + posted(2, "Expires: now", answers: 1)
    + posted(3, "Target: sn2027AB\nExpires: 2027-01-08 01:00 UT")
    + posted(4, at_cd)
  with_tool(() => {
    expect lists(mailbox) == """
      ACCEPTED (2)
      {sn_ab_entry}
        mail     1
        note     see also refused mail 2, 3
      {at_cd_entry}
        mail     4

      REFUSED (2)
      SN 2027ab
        reason   expiry "now" can't be read
        mail     2
      sn2027AB
        reason   no right ascension is given
        mail     3

      """
  })
}

test "a follow-up that's damaged or has no name is noted on all its thread's targets"
    with scenarios {
  mailbox = posted(1, "{sn_ab}\n\n{expiring(at_cd, "2027-01-08 01:00 UT")}")
    + posted(2, "Expires: 2027-01-08 03:00 UT", answers: 1)
    + message(
      "RXhwaXJlczogMjAy!!",
      "{ids_and_date(3, answers: 1)}Content-Transfer-Encoding: base64\n",
    )
    + posted(4, at_cd.replace("AT 2027cd", "SN 2027ab"))
    + posted(5, "Target: SN 2027ab\nPriority: high")
  with_tool(() => {
    expect lists(mailbox) == """
      ACCEPTED (2)
      {sn_ab_entry}
        mail     1
        note     this name is also listed at 1 other position
        note     see also refused mail 2, 3, 5
      {at_cd_entry.replace("AT 2027cd", "SN 2027ab")}
        mail     4
        note     this name is also listed at 1 other position
        note     see also refused mail 5

      REFUSED (4)
      AT 2027cd  08:00:00.00 +10:00:00.0
        reason   it expires before the window opens
        expires  2027-01-08 01:00
        mail     1
        note     see also refused mail 2, 3
      (no name)
        reason   no target is given
        mail     2
      SN 2027ab
        reason   no right ascension is given
        mail     5
      mail 3: Alert
        reason   it's damaged: a part's Base64, quoted-printable or uuencode is damaged

      """
  })
}

// The ids that are tied to mail `start`'s. Mail n has the id n, and answers `parents[n - 1]`.
fn thread_by_hand(start: Int, parents: [Int]) -> Set<Int> {
  var ids = Set.of([start])
  for _ in parents {
    for index, parent in parents {
      if ids.has(index + 1) or ids.has(parent) { ids.extend([index + 1, parent]) }
    }
  }

  ids
}

fn name_of(entry: printed.Entry) -> Text {
  entry.heading.cut_text("  ").0.replace(" ", "").lower_ascii()
}

// The mails that a reader would find by going through the refused list, for one target.
fn refused_about(target: printed.Entry, entries: [printed.Entry], parents: [Int]) -> List<Int> {
  threads = mails_of(target).map(each => thread_by_hand(each, parents))
  entries
    .filter(entry => entry.section == "REFUSED" and not has_position(entry))
    .flat_map(entry => {
      has_no_name = entry.heading == "(no name)" or entry.values("mail").is_empty()
      mails_of(entry).filter(each => {
        if has_no_name {
          threads.any(ids => ids.has(each))
        } else {
          name_of(entry) == name_of(target)
        }
      })
    })
}

fn expect_pointers(entry: printed.Entry, mails: [Int]) {
  listed = Set.of(mails).keys().sorted().map(each => "{each}").join(", ")
  expect entry.values("note").count(note => note.starts_with("see also refused"))
    == min(mails.size, 1)
  expect has_position(entry) or entry.values("note").size == min(mails.size, 1)
  if not mails.is_empty() {
    expect entry.details.last() == (Text("note"), "see also refused mail {listed}")
  }
}

type Bundle = Int where 2 <= it <= 4

test "each target points to just the refused mails that may be about it" (
  drawn: List<(Body, FarParent, Wrapping, Bool)>,
  bundle: Bundle,
) with scenarios {
  // The first two give the others something to be about.
  var stored: List<Text> = [posted(1, sn_ab), posted(2, Body.other_target.text)]
  var parents: List<Int> = [1, 2]
  for (body, parent, wrapping, is_respelled) in drawn.first_items(9) {
    text = if is_respelled { body.text.replace("SN 2027ab", "sn2027AB") } else { body.text }
    stored.push(wrapped(text, wrapping, ids_and_date(stored.size + 1, answers: parent)))
    parents.push(parent)
  }

  with_tool(() => {
    entries = printed.entries(lists(stored.join("")))

    // The mails of a digest share a number, but each keeps its own thread.
    bundled =
      printed.entries(lists(stored.chunks(bundle).map(each => attaching("", each)).join("")))
    for index, entry in entries {
      if not has_position(entry) and entry.section != "SET ASIDE" {
        expect_pointers(entry, [])
        continue
      }

      expected = refused_about(entry, entries, parents)
      expect_pointers(entry, expected)
      expect bundled[index].heading == entry.heading
      expect_pointers(bundled[index], expected.map(each => (each - 1) / bundle + 1))
    }
  })
}

test "a withdrawal's entry points to a damaged reply to it" with scenarios {
  mailbox = posted(1, sn_ab)
    + posted(2, "Target: SN 2027ab\nStatus: withdrawn")
    + wrapped("Thanks!", :badly_encoded, ids_and_date(3, answers: 2))
  with_tool(() => {
    expect lists(mailbox).ends_with("  mail     1, 2\n  note     see also refused mail 3\n")
  })
}

test "a target's entry points to a damaged reply to its copy" with scenarios {
  mailbox = posted(1, sn_ab)
    + posted(2, as_text_forward(sn_ab))
    + wrapped("Thanks!", :badly_encoded, ids_and_date(3, answers: 2))
    + posted(4, each("Thanks!", "Status: withdrawn"), answers: 1)
  with_tool(() => {
    expect lists(mailbox).contains("  note     see also refused mail 3\n")
  })
}
