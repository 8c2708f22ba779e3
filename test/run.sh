#!/bin/sh
# Runs the built program, $PROGRAM, on a real file and a real pipe.
set -eu

cat > alerts.mbox <<'END'
From alerts@example.org Thu Jan  7 12:00:00 2027
Subject: Supernova

Target: SN 2027a
RA: 05:34:31.94
Dec: +22:00:52.2
Expires: 2027-01-09 00:00
END

plan() {
  "$PROGRAM" "$1" --latitude 31.96 --longitude -111.6 --start 2027-01-08T02:00 --end 2027-01-08T13:00
}

plan alerts.mbox > from_file
grep -q '^  best     2027-01-08 05:52, airmass 1.01' from_file
cat alerts.mbox | plan - > from_pipe
diff from_file from_pipe

code=0
plan missing 2> err || code=$?
test "$code" = 2
grep -q 'no such file or folder' err

code=0
plan alerts.mbox > /dev/full 2> err || code=$?
test "$code" = 3
grep -q 'the report is incomplete' err
