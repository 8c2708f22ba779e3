// Tries --moon-new and --moon-full on the whole program.
import server/scenarios { run_command }
import ./command { complaint, dark_night, kitt_peak, with_tool }
import ./mailboxes { at_cd, expiring, posted, sn_ab }

const quarter_night = "--start 2027-01-16T02:00 --end 2027-01-16T13:00"
const full_night = "--start 2027-01-22T02:00 --end 2027-01-22T13:00"

// Puts off a request's expiry until after the full moon.
fn lasting(request: Str) -> Text { expiring(request, "2027-01-25 12:00 UT") }

// The whole report on a mail for each request.
fn report_on(requests: [Text], options: Str) -> Text {
  var mailbox = ""
  for index, request in requests { mailbox.add(posted(index + 1, request)) }

  run = run_command("- {kitt_peak} {options}", input: mailbox)
  expect run.exit_code == 0 and run.stderr == ""
  run.stdout
}

test "with neither option, a full moon needs 60°, and there's no Moon line" with scenarios {
  with_tool(() => {
    expect report_on([lasting(sn_ab), lasting(at_cd)], full_night) == """
      Site   latitude 31.96°, longitude -111.6° east
      Night  2027-01-22 02:00 to 2027-01-22 13:00 (all times are UTC)
      Mail   2 messages, merged by name within 5 arcsec

      ACCEPTED (0)

      REFUSED (2)
      SN 2027ab  05:34:31.94 +22:00:52.2
        reason   it's too near the moon: at best 35.6° from a 100% moon (needs 60.0°)
        expires  2027-01-25 12:00
        mail     1
      AT 2027cd  08:00:00.00 +10:00:00.0
        reason   it's too near the moon: at best 12.7° from a 100% moon (needs 59.9°)
        expires  2027-01-25 12:00
        mail     2

      """
  })
}

test "--moon-full can be given alone" with scenarios {
  with_tool(() => {
    expect report_on([lasting(sn_ab), lasting(at_cd)], "{full_night} --moon-full 30") == """
      Site   latitude 31.96°, longitude -111.6° east
      Night  2027-01-22 02:00 to 2027-01-22 13:00 (all times are UTC)
      Mail   2 messages, merged by name within 5 arcsec
      Moon   10° away when new, 30° when full

      ACCEPTED (1)
      SN 2027ab  05:34:31.94 +22:00:52.2
        best     2027-01-22 04:57, airmass 1.01, 33.7° from a 100% moon (needs 29.9°)
        usable   2027-01-22 02:00 to 2027-01-22 09:26
        expires  2027-01-25 12:00
        mail     1

      REFUSED (1)
      AT 2027cd  08:00:00.00 +10:00:00.0
        reason   it's too near the moon: at best 12.7° from a 100% moon (needs 29.9°)
        expires  2027-01-25 12:00
        mail     2

      """
  })
}

test "--moon-new can be given alone" with scenarios {
  with_tool(() => {
    expect report_on([lasting(sn_ab)], "{dark_night} --moon-new 25") == """
      Site   latitude 31.96°, longitude -111.6° east
      Night  2027-01-08 02:00 to 2027-01-08 13:00 (all times are UTC)
      Mail   1 message, merged by name within 5 arcsec
      Moon   25° away when new, 60° when full

      ACCEPTED (1)
      SN 2027ab  05:34:31.94 +22:00:52.2
        best     2027-01-08 05:52, airmass 1.01, 152.6° from a 0% moon (needs 25.0°)
        usable   2027-01-08 02:00 to 2027-01-08 10:21
        expires  2027-01-25 12:00
        mail     1

      REFUSED (0)

      """
  })
}

test "the distance runs from the one option to the other with the lit fraction" with scenarios {
  at_ef = "Target: AT 2027ef\nRA: 03:30:00.00\nDec: +20:00:00.0\nExpires: 2027-01-25 12:00 UT"
  options = "{quarter_night} --moon-new 40 --moon-full 70"
  with_tool(() => {
    expect report_on([lasting(sn_ab), at_ef, lasting(at_cd)], options) == """
      Site   latitude 31.96°, longitude -111.6° east
      Night  2027-01-16 02:00 to 2027-01-16 13:00 (all times are UTC)
      Mail   3 messages, merged by name within 5 arcsec
      Moon   40° away when new, 70° when full

      ACCEPTED (2)
      SN 2027ab  05:34:31.94 +22:00:52.2
        best     2027-01-16 03:36, airmass 1.10, 55.9° from a 53% moon (needs 55.9°)
        usable   2027-01-16 02:00 to 2027-01-16 03:36
        expires  2027-01-25 12:00
        mail     1
      AT 2027cd  08:00:00.00 +10:00:00.0
        best     2027-01-16 07:46, airmass 1.07, 90.5° from a 55% moon (needs 56.5°)
        usable   2027-01-16 03:44 to 2027-01-16 11:47
        expires  2027-01-25 12:00
        mail     3

      REFUSED (1)
      AT 2027ef  03:30:00.00 +20:00:00.0
        reason   it's too near the moon: at best 27.4° from a 53% moon (needs 55.7°)
        expires  2027-01-25 12:00
        mail     2

      """
  })
}

test "the distances may be equal, and they decide the spans and the best time" with scenarios {
  with_tool(() => {
    expect report_on([lasting(sn_ab), lasting(at_cd)], "{full_night} --moon-new 34 --moon-full 34")
      == """
        Site   latitude 31.96°, longitude -111.6° east
        Night  2027-01-22 02:00 to 2027-01-22 13:00 (all times are UTC)
        Mail   2 messages, merged by name within 5 arcsec
        Moon   34° away when new, 34° when full

        ACCEPTED (1)
        SN 2027ab  05:34:31.94 +22:00:52.2
          best     2027-01-22 05:26, airmass 1.02, 34.0° from a 100% moon (needs 34.0°)
          usable   2027-01-22 05:26 to 2027-01-22 09:26
          expires  2027-01-25 12:00
          mail     1

        REFUSED (1)
        AT 2027cd  08:00:00.00 +10:00:00.0
          reason   it's too near the moon: at best 12.7° from a 100% moon (needs 34.0°)
          expires  2027-01-25 12:00
          mail     2

        """
  })
}

test "the distances may be zero, and the Moon line comes before Check" with scenarios {
  burst = "Target: GRB 270107A\nRA: 12:10:05.00\nDec: +10:15:00.0\nExpires: 2027-01-22 05:00 UT"
  options = "{full_night.replace("02:00", "00:00")} --moon-new 0 --moon-full 0"
  with_tool(() => {
    expect report_on([lasting(at_cd), burst], options) == """
      Site   latitude 31.96°, longitude -111.6° east
      Night  2027-01-22 00:00 to 2027-01-22 13:00 (all times are UTC)
      Mail   2 messages, merged by name within 5 arcsec
      Moon   0° away when new, 0° when full
      Check  the sun is up during this window. Are the times UTC, and is west negative?

      ACCEPTED (1)
      AT 2027cd  08:00:00.00 +10:00:00.0
        best     2027-01-22 07:22, airmass 1.07, 12.1° from a 100% moon (needs 0.0°)
        usable   2027-01-22 03:20 to 2027-01-22 11:24
        expires  2027-01-25 12:00
        mail     1

      REFUSED (1)
      GRB 270107A  12:10:05.00 +10:15:00.0
        reason   it expires before it gets below airmass 2, at 2027-01-22 07:29
        expires  2027-01-22 05:00
        mail     2

      """
  })
}

test "an option at its default only adds the Moon line" with scenarios {
  options = each("--moon-new 10", "--moon-full 60", "--moon-full 60 --moon-new 10")
  with_tool(() => {
    expect report_on([lasting(sn_ab), lasting(at_cd)], "{quarter_night} {options}")
      == report_on([lasting(sn_ab), lasting(at_cd)], quarter_night)
        .replace("arcsec\n", "arcsec\nMoon   10° away when new, 60° when full\n")
  })
}

test "a distance has to be a whole number from 0 to 180" with scenarios {
  option = each("--moon-new", "--moon-full")
  with_tool(() => {
    for bad in ["181", "-1", "7.5", "30°", "far", "99999999999999999999"] {
      expect complaint("- {kitt_peak} {full_night} {option} {bad}").contains(option)
    }

    widest = report_on([lasting(sn_ab)], "{full_night} --moon-new 180 --moon-full 180")
    expect widest.contains("too near the moon: at best 35.6° from a 100% moon (needs 180.0°)")
  })
}

test "a distance that would fall as the moon brightens is refused, even beside a default"
    with scenarios {
  command = "- {kitt_peak} {full_night}"
  with_tool(() => {
    expect complaint("{command} --moon-new 31 --moon-full 30")
      == "urgent: --moon-new (31) can't be more than --moon-full (30) (see --help)"
    expect complaint("{command} --moon-new 61")
      == "urgent: --moon-new (61) can't be more than --moon-full (60) (see --help)"
    expect complaint("{command} --moon-full 5").contains("--moon-new")
    expect complaint("{command} --moon-full 9")
      == "urgent: --moon-new (10) can't be more than --moon-full (9) (see --help)"
    expect report_on([], "{full_night} --moon-new 60").contains("60° away when new, 60° when full")
    expect report_on([], "{full_night} --moon-full 10").contains("10° away when new, 10° when full")
  })
}

test "--help gives both distances, with their defaults" with scenarios {
  with_tool(() => {
    help = run_command("--help").stdout.lines()
    for (option, usual) in [("--moon-new", 10), ("--moon-full", 60)] {
      expect help.any(line => {
        line.starts_with("  {option} DEGREES") and line.ends_with("({usual} by default)")
      })
    }
  })
}
