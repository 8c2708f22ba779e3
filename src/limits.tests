// Shows some of the limits that README.md lists. They aren't rules, so if you lift one, change its
// test and README.md.
import server/scenarios
import ./command { lists, reasons, with_tool }
import ./mailboxes { at_cd, expiring, message, posted, posted_as_html, quoting, sn_ab }
import ./printed { has_position, mails_of }

// The headings of the targets that were judged.
fn positions(mailbox: Str) -> List<Text> {
  printed.entries(lists(mailbox)).filter(has_position).map(entry => entry.heading)
}

test "a retraction that's forwarded as text loses to a revision, even one that was sent before it"
    with scenarios {
  forward = "---------- Forwarded message ---------\nFrom: b@example.org\nSubject: Retraction\n\n"
    + "Target: SN 2027ab\nStatus: retracted"
  revision = "{sn_ab}\nStatus: revised"
  revised = each(posted(1, revision), message(revision))
  with_tool(() => {
    expect lists(posted(1, sn_ab) + posted(2, forward)).starts_with("ACCEPTED (0)")
    expect lists(revised + posted(2, forward)).starts_with("ACCEPTED (1)")
  })
}

test "after a correction in another thread, a reply has to give the whole position" with scenarios {
  corrected = posted(1, sn_ab) + posted(2, "{sn_ab.replace("+22", "+23")}\nStatus: corrected")
  sooner = "Expires: 2027-01-08 09:00"
  with_tool(() => {
    with_gaps = printed.entries(lists(corrected + posted(3, sooner, answers: 1)))
    expect with_gaps.filter(has_position).map(entry => entry.heading).sorted()
      == ["SN 2027ab  05:34:31.94 +22:00:52.2", "SN 2027ab  05:34:31.94 +23:00:52.2"]

    whole = posted(3, "{sooner}\nCoords: 05:34:31.94 +23:00:52.2", answers: 1)
    expect printed.entries(lists(corrected + whole)).filter(has_position).map(mails_of) == [[2, 3]]
  })
}

test "a duplicate whose expiry is a length of time can pass for a new request" with scenarios {
  alert = expiring(sn_ab, "12 hours")
  corrected = posted(1, alert) + posted(2, "Status: corrected\nDec: +23:00:52.2", answers: 1)
  withdrawn = posted(1, alert) + posted(2, "Status: withdrawn", answers: 1)
  with_tool(() => {
    expect printed.entries(lists(corrected + posted(3, alert))).count(has_position) == 2
    expect reasons(withdrawn + posted(12, alert)) == ["withdrawn by mail 2"]
    expect reasons(withdrawn + posted(13, alert)) == ["replaced by mail 3"]
  })
}

test "a revision in the old thread replaces a correction from another" with scenarios {
  mailbox = posted(1, sn_ab)
    + posted(2, "{sn_ab.replace("+22", "+23")}\nStatus: corrected")
    + posted(3, "Status: revised\nPriority: low", answers: 1)
  with_tool(() => {
    expect positions(mailbox) == ["SN 2027ab  05:34:31.94 +22:00:52.2  priority low"]
  })
}

test "later replies take the values of a refused revision" with scenarios {
  mailbox = posted(1, sn_ab)
    + posted(2, "Status: corrected\nRA: 07:00:00\nDec: +95", answers: 1)
    + posted(3, "Status: corrected\nDec: +23", answers: 1)
  with_tool(() => {
    expect positions(mailbox) == ["SN 2027ab  07:00:00.00 +23:00:00.0"]
  })
}

test "a quotation that's nearly a copy can shorten an expiry, or block a renewal" with scenarios {
  renewed = posted(1, expiring(sn_ab, "2027-01-07 09:30")) + posted(2, sn_ab)
  near_copy = quoting(expiring(sn_ab, "2027-01-09\n12:00 UT"))
  with_tool(() => {
    shortened = printed.entries(lists(posted(1, sn_ab) + posted(2, near_copy, answers: 1)))
    expect shortened[0].values("expires")[0].starts_with("2027-01-09 00:00")
    expect reasons(renewed) == ["replaced by mail 2"]
    expect reasons(renewed + posted(3, near_copy, answers: 2))
      == ["it expires before the window opens"]
  })
}

test "where each line is a p, a Status above a Target goes to the target before" with scenarios {
  page = "{sn_ab}\nStatus: retracted\n{at_cd}".lines().map(line => "<p>{line}</p>").join("")
  with_tool(() => {
    expect positions(posted_as_html(1, page)) == ["AT 2027cd  08:00:00.00 +10:00:00.0"]
  })
}

test "a br at a cell's end stops a value" with scenarios {
  row = "<table><tr><td>RA:</td><td>05h<br></td><td>34m<br></td></tr></table>"
  page = sn_ab.replace("RA: 05:34:31.94", row).replace("\n", "<br>")
  with_tool(() => {
    expect positions(posted_as_html(1, page)) == ["SN 2027ab  05:00:00.00 +22:00:52.2"]
  })
}

test "HTML that a style sheet strikes out is read" with scenarios {
  page =
    `<style>.c{text-decoration:line-through}</style><div class=c>` + sn_ab.replace("\n", "<br>")
  with_tool(() => {
    expect positions(posted_as_html(1, page)) == ["SN 2027ab  05:34:31.94 +22:00:52.2"]
  })
}
