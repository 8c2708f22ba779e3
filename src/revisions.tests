// Tries withdrawals, corrections and renewals on the whole program.
import server/scenarios
import ./command { lists, reasons, with_tool }
import ./mailboxes {
  as_text_forward, at_cd, at_cd_entry, expiring, message, posted, quoting, sn_ab, sn_ab_entry,
}
import ./printed

test "a withdrawal sets aside its target's requests, even a duplicate that comes later"
    with scenarios {
  retraction = "Status: RETRACTED, do not observe"
  mailbox = posted(1, sn_ab)
    + posted(2, "{at_cd}\nStatus: not cancelled")
    + posted(3, "It's a flare star.\n{retraction}\n\n{quoting(sn_ab)}", answers: 1)
    + posted(4, sn_ab.replace("SN 2027ab", "sn2027AB"))
    + posted(5, "Thanks.\n\n{quoting(retraction)}", answers: 3)
  with_tool(() => {
    expect lists(mailbox) == """
      ACCEPTED (1)
      {at_cd_entry}
        mail     2

      REFUSED (0)

      SET ASIDE (1)
      SN 2027ab
        reason   withdrawn by mail 3
        mail     1, 3, 4

      NO REQUEST FOUND (1)
      mail 5: Alert

      """
  })
}

test "a withdrawal needs a name, and nothing else" with scenarios {
  mailbox = posted(1, "{sn_ab}\n\n{at_cd}")
    + posted(2, "Status: withdrawn", answers: 1)
    + posted(3, "Target: SN 2027ba\nStatus: withdrawn")
    + posted(4, "Target: at2027CD\nStatus: canceled")
  with_tool(() => {
    expect lists(mailbox) == """
      ACCEPTED (1)
      {sn_ab_entry}
        mail     1
        note     see also refused mail 2

      REFUSED (1)
      (no name)
        reason   no target is given
        mail     2

      SET ASIDE (2)
      SN 2027ba
        reason   withdrawn by mail 3
        mail     3
      at2027CD
        reason   withdrawn by mail 4
        mail     1, 4
        note     see also refused mail 2

      """
  })
}

test "a withdrawal's other lines are neither checked nor passed on" with scenarios {
  other = each("Dec: +95", "RA: 7h", "Expires: now", "Equinox: B1950")
  alert = posted(1, each(Text(sn_ab), sn_ab.replace("Expires", "Seen")))
  reply = posted(3, "Priority: high", answers: 2)
  with_tool(() => {
    expect lists(alert + posted(2, "Status: withdrawn\n{other}", answers: 1) + reply)
      == lists(alert + posted(2, "Status: withdrawn", answers: 1) + reply)
    expect reasons(posted(1, "Status: withdrawn\n{other}")) == ["no target is given"]
  })
}

test "a correction replaces the alert and its late duplicate, and later replies merge with it"
    with scenarios {
  wrong = "{sn_ab.replace("+22", "-22")}\nPriority: urgent"
  correction = "Sorry, a sign error.\nStatus: Corrected\nDec: +22:00:52.2\nPriority: low"
  mailbox = posted(1, wrong)
    + posted(2, correction, answers: 1)
    + posted(3, "Expires: 2027-01-09 06:00 UT", answers: 2)
    + posted(4, wrong)
  with_tool(() => {
    expect lists(mailbox) == """
      ACCEPTED (1)
      SN 2027ab  05:34:31.94 +22:00:52.2  priority low
        best     2027-01-08 05:52, airmass 1.01, 152.6° from a 0% moon (needs 10.1°)
        usable   2027-01-08 02:00 to 2027-01-08 10:21
        expires  2027-01-09 06:00, the earliest given (mail 2 has 2027-01-09 12:00)
        mail     2, 3
        note     replaces mail 1, 4

      REFUSED (0)

      SET ASIDE (1)
      SN 2027ab
        reason   replaced by mail 2
        mail     1, 4

      """
  })
}

test "a revision undoes a withdrawal, and keeps a duplicate that agrees with it" with scenarios {
  mailbox = posted(1, sn_ab)
    + posted(2, "Status: cancelled\nExpires: now\nPriority: low", answers: 1)
    + posted(3, "It has brightened again.\nStatus: renewed.", answers: 2)
    + posted(4, sn_ab)
  with_tool(() => {
    expect lists(mailbox) == """
      ACCEPTED (1)
      {sn_ab_entry}
        mail     3, 4
        note     replaces mail 1, 2
        note     see also the withdrawal in mail 2

      REFUSED (0)

      SET ASIDE (1)
      SN 2027ab
        reason   replaced by mail 3
        mail     1, 2

      """
  })
}

test "a revision that's refused for how it's written sets nothing aside" with scenarios {
  mailbox = posted(1, sn_ab)
    + posted(2, "Status: corrected\nDec: +95:00:00.0", answers: 1)
    + posted(3, at_cd)
    + posted(4, "Status: withdrawn", answers: 3)
    + posted(5, "Status: renewed\nExpires: tomorrow", answers: 4)
  with_tool(() => {
    expect lists(mailbox) == """
      ACCEPTED (1)
      {sn_ab_entry}
        mail     1
        note     see also refused mail 2

      REFUSED (2)
      SN 2027ab
        reason   declination "+95:00:00.0" is outside -90 to +90 degrees
        mail     2
      AT 2027cd
        reason   expiry "tomorrow" can't be read
        mail     5

      SET ASIDE (1)
      AT 2027cd
        reason   withdrawn by mail 4
        mail     3, 4
        note     see also refused mail 5

      """
  })
}

test "the newest by Date decides, wherever it's filed" with scenarios {
  newest = "Target: SN 2027ab\nStatus: withdrawn\n\n{expiring(at_cd, "2027-01-08 01:00 UT")}"
  mailbox = posted(7, "{newest}\nStatus: revised")
    + posted(4, "{sn_ab}\nStatus: revised")
    + posted(1, sn_ab.replace("SN 2027ab", "AT 2027cd"))
  with_tool(() => {
    expect lists(mailbox) == """
      ACCEPTED (0)

      REFUSED (1)
      AT 2027cd  08:00:00.00 +10:00:00.0
        reason   it expires before the window opens
        expires  2027-01-08 01:00
        mail     1
        note     replaces mail 3

      SET ASIDE (2)
      SN 2027ab
        reason   withdrawn by mail 1
        mail     1, 2
      AT 2027cd
        reason   replaced by mail 1
        mail     3

      """
  })
}

test "a forwarded retraction counts, and a revision can extend an expiry" with scenarios {
  forward = """
    See below.

    ---------- Forwarded message ---------
    From: b@example.org
    Date: Thu, 7 Jan 2027 at 09:30
    Subject: Retraction

    {sn_ab}
    Status: retracted
    """
  mailbox = posted(1, sn_ab)
    + posted(2, forward)
    + posted(3, expiring(at_cd, "2027-01-07 20:00 UT"))
    + posted(4, "Status: revised\nExpires: 2027-01-09 12:00 UT", answers: 3)
    + posted(5, "Expires: soon", answers: 4)
  with_tool(() => {
    expect lists(mailbox) == """
      ACCEPTED (1)
      {at_cd_entry}
        mail     4
        note     replaces mail 3
        note     see also refused mail 5

      REFUSED (1)
      AT 2027cd
        reason   expiry "soon" can't be read
        mail     5

      SET ASIDE (2)
      SN 2027ab
        reason   withdrawn by mail 2
        mail     1, 2
      AT 2027cd
        reason   replaced by mail 4
        mail     3
        note     see also refused mail 5

      """
  })
}

test "only the entry that holds the revision says what it replaces, in its first note"
    with scenarios {
  mailbox = posted(1, sn_ab)
    + posted(2, "Status: revised", answers: 1)
    + posted(3, at_cd.replace("AT 2027cd", "SN 2027ab"))
  elsewhere = "this name is also listed at 1 other position"
  with_tool(() => {
    expect printed.entries(lists(mailbox)).map(entry => entry.values("note").join("; "))
      == ["replaces mail 1; {elsewhere}", elsewhere, ""]
  })
}

test "a revision with nothing before it is an ordinary request" with scenarios {
  with_tool(() => {
    expect lists(message("{sn_ab}\nStatus: revised")) == lists(message(sn_ab))
  })
}

test "a request that's sent once the older ones have expired replaces them" with scenarios {
  mailbox = message(expiring(sn_ab, "2027-01-07 11:00 UT"), "Date: 1 Jan 2027 09:00 +0000\n")
    + message(expiring(at_cd, "2027-01-07 12:01 UT"), "Date: 1 Jan 2027 10:00 +0000\n")
    + posted(3, sn_ab)
    + posted(4, at_cd)
  with_tool(() => {
    expect lists(mailbox) == """
      ACCEPTED (1)
      {sn_ab_entry}
        mail     3
        note     replaces mail 1

      REFUSED (1)
      AT 2027cd  08:00:00.00 +10:00:00.0
        reason   it expires before the window opens
        expires  2027-01-07 12:01, the earliest given (mail 4 has 2027-01-09 12:00)
        mail     2, 4

      SET ASIDE (1)
      SN 2027ab
        reason   replaced by mail 3
        mail     1

      """
  })
}

test "quoted, undated or expired text renews nothing" with scenarios {
  later = each(
    posted(2, quoting(sn_ab)),
    message(sn_ab),
    posted(2, expiring(sn_ab, "2027-01-07 10:00 UT")),
  )
  with_tool(() => {
    expect reasons(message(quoting(expiring(sn_ab, "2027-01-02"))) + later)
      == ["it expires before the window opens"]
  })
}

test "a new request undoes a withdrawal only if there are older ones, and all have expired"
    with scenarios {
  first = expiring(sn_ab, "2027-01-02")
  later = posted(2, "Target: SN 2027ab\nStatus: withdrawn") + posted(3, sn_ab)
  with_tool(() => {
    expect reasons(posted(1, first) + later) == ["replaced by mail 3"]
    expect reasons(posted(1, "Thanks!") + later) == ["withdrawn by mail 2"]
    expect reasons(posted(1, "{sn_ab}\n{first}") + later) == ["withdrawn by mail 2"]
  })
}

test "a target whose name was withdrawn points to every withdrawal" with scenarios {
  mailbox = posted(1, expiring(sn_ab, "2027-01-08 12:00"))
    + posted(2, "Status: revised\nExpires: 2027-01-09 12:00", answers: 1)
    + posted(3, "Status: retracted", answers: 2)
    + posted(4, "Status: revised\n{sn_ab}")
    + posted(5, as_text_forward("Target: SN 2027ab\nStatus: retracted"))
    + posted(6, "Expires: soon", answers: 4)
    + posted(7, expiring(at_cd, "2027-01-08 06:00"))
    + posted(8, "Status: cancelled", answers: 7)
    + posted(9, "Status: renewed\nExpires: 2027-01-08 01:00", answers: 8)
  with_tool(() => {
    expect lists(mailbox) == """
      ACCEPTED (1)
      {sn_ab_entry}
        mail     4
        note     replaces mail 1, 2, 3, 5
        note     see also the withdrawal in mail 3, 5
        note     see also refused mail 6

      REFUSED (2)
      AT 2027cd  08:00:00.00 +10:00:00.0
        reason   it expires before the window opens
        expires  2027-01-08 01:00
        mail     9
        note     replaces mail 7, 8
        note     see also the withdrawal in mail 8
      SN 2027ab
        reason   expiry "soon" can't be read
        mail     6

      SET ASIDE (2)
      SN 2027ab
        reason   replaced by mail 4
        mail     1, 2, 3, 5
        note     see also refused mail 6
      AT 2027cd
        reason   replaced by mail 9
        mail     7, 8

      """
  })
}
