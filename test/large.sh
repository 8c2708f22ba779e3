#!/bin/sh
# Runs the built program, $PROGRAM, on large mailboxes.
set -eu

# Writes a mailbox's report to the file `report`.
plan() {
  "$PROGRAM" "$1" --latitude 31.96 --longitude -111.6 \
    --start 2027-01-08T02:00 --end 2027-01-08T13:00 > report
}

# 30,000 mails: 10,000 alerts, each with a duplicate and a reply.
awk 'BEGIN {
  from = "From alerts@example.org Thu Jan  7 12:00:00 2027"
  for (n = 0; n < 10000; n++) {
    alert = sprintf("Target: T%d\nRA: %.4fh\nDec: +40\nExpires: 2027-01-09", n, 4 + n / 2500)
    printf "%s\nMessage-ID: <%d@one>\n\n%s\n\n", from, n, alert
    printf "%s\nMessage-ID: <%d@two>\n\n%s\n\n", from, n, alert
    printf "%s\nIn-Reply-To: <%d@one>\n\nExpires: 2027-01-0%d 12:00\n\n", from, n, 7 + n % 2
  }
}' > large.mbox

plan large.mbox

# Every other reply moves the expiry to before the night.
grep -qx 'ACCEPTED (5000)' report
grep -qx 'REFUSED (5000)' report
grep -qx '  mail     29998, 29999, 30000' report

# A 20 MB mail, whose request comes last, is read whole.
awk 'BEGIN {
  print "From alerts@example.org Thu Jan  7 12:00:00 2027\n"
  for (n = 0; n < 500000; n++) print "A row of photometry, 18.25 +/- 0.02 mag"
  print "Target: Last\nRA: 5h\nDec: +40\nExpires: 2027-01-09"
}' > long.mbox

plan long.mbox
grep -qx 'ACCEPTED (1)' report

# A plain digest of 10,000 alerts, each with a reply that's refused for its equinox.
awk 'BEGIN {
  print "From list@example.org Thu Jan  7 12:00:00 2027\nSubject: Alerts digest\n"
  begin = "------------------------------\nFrom: alerts@example.org"
  for (n = 0; n < 10000; n++) {
    printf "%s\nMessage-ID: <%d@one>\n\nTarget: T%d\nRA: 5h\nDec: +40\nExpires: 2027-01-09\n", begin, n, n
    printf "%s\nIn-Reply-To: <%d@one>\n\nEquinox: B1950\n", begin, n
  }
}' > digest.mbox

plan digest.mbox
grep -qx 'ACCEPTED (10000)' report
grep -qx 'REFUSED (10000)' report
test "$(grep -cx '  note     see also refused mail 1' report)" = 10000

# A request at the bottom of 100,000 nested HTML tables.
awk 'BEGIN {
  print "From alerts@example.org Thu Jan  7 12:00:00 2027\nContent-Type: text/html\n"
  for (n = 0; n < 100000; n++) print "<table><tr><td><p>Position:</p></td><td>"
  print "<p>5h +40</p><tr><td><p>Target:</p><td>Last<tr><td><p>Expires:</p><td>2027-01-09"
}' > tables.mbox

plan tables.mbox
grep -qx 'ACCEPTED (1)' report

# 10,000 alerts, each with a reply that withdraws or corrects it, and a late duplicate.
awk 'BEGIN {
  from = "From alerts@example.org Thu Jan  7 12:00:00 2027"
  for (n = 0; n < 10000; n++) {
    alert = sprintf("Target: T%d\nRA: 5h\nDec: -40\nExpires: 2027-01-09", n)
    printf "%s\nMessage-ID: <%d@one>\n\n%s\n\n", from, n, alert
    printf "%s\nIn-Reply-To: <%d@one>\n\nStatus: %s\nDec: +40\n\n", from, n, n % 2 ? "revised" : "withdrawn"
    printf "%s\n\n%s\n\n", from, alert
  }
}' > revised.mbox

plan revised.mbox
grep -qx 'ACCEPTED (5000)' report
grep -qx 'REFUSED (0)' report
grep -qx 'SET ASIDE (10000)' report
grep -qx '  note     replaces mail 29998, 30000' report

# One thread that revises one name 50,000 times, each time quoting the Status line.
awk 'BEGIN {
  for (n = 0; n < 50000; n++) {
    print "From alerts@example.org Thu Jan  7 12:00:00 2027\nReferences: <0@one>\n"
    printf "Target: A\nRA: %.5fh\nDec: +40\nExpires: 2027-01-09\n", 4 + n / 25000
    print "Status: revised\n> Status: revised\n"
  }
}' > one.mbox

plan one.mbox
grep -qx 'ACCEPTED (1)' report
grep -qx '  reason   replaced by mail 50000' report

# A revision that's quoted 25,000 times and forwarded as often, after 25,000 withdrawals.
awk 'BEGIN {
  from = "From alerts@example.org Thu Jan  7 12:00:00 2027"
  alert = "Target: A\nRA: 5h\nDec: +40\nExpires: 2027-01-09\nStatus: revised"
  for (n = 0; n < 25000; n++) printf "%s\n\nTarget: A\nStatus: withdrawn\n\n", from
  printf "%s\nMessage-ID: <0@one>\n\n%s\n\n", from, alert
  for (n = 0; n < 25000; n++) {
    printf "%s\nReferences: <0@one>\n\n> Status: revised\n> Priority: %d\n\n", from, n
    printf "%s\n\nFrom: ann@example.org\nDate: today\n\n%s\n\n", from, alert
  }
}' > copies.mbox

plan copies.mbox
grep -qx 'ACCEPTED (1)' report
grep -qx '  mail     25001, 25002, .*, 75001' report
grep -qx '  note     see also the withdrawal in mail 1, 2, .*, 25000' report

# A request below 100,000 of a writer's own From lines, and a row of as many superscripts.
awk 'BEGIN {
  print "From alerts@example.org Thu Jan  7 12:00:00 2027\nContent-Type: text/html\n"
  for (n = 0; n < 100000; n++) print "<div>From: 03:00 UT</div><div>To: 05:00 UT</div>"
  print "<table><tr>"
  for (n = 0; n < 100000; n++) print "<td><p>5<sup>1</sup></p></td>"
  print "</table>Target: Last<br>RA: 5h<br>Dec: +40<br>Expires: 2027-01-09"
}' > own.mbox

plan own.mbox
grep -qx 'ACCEPTED (1)' report
