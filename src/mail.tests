import ./times

fn values(mail: Mail) -> List<Text> {
  mail.drafts.flat_map(draft => draft.lines.map(line => line.value))
}

const multipart = """
  Subject: =?utf-8?q?Nova_=C3=A9?=
  Date: Thu, 7 Jan 2027 13:00:00 +0100
  Content-Type: multipart/alternative; boundary=b

  --b
  Content-Type: text/plain; charset=iso-8859-1
  Content-Transfer-Encoding: quoted-printable

  Dec: +22=B0=
  30'
  --b
  Content-Type: text/html

  <p>Dec: +22&deg;30'</p>
  --b--
  """

test "the subject, the date and the plain text are decoded" {
  mail = read(1, multipart)
  expect mail.subject == "Nova é"
  expect mail.sent.map(times.format) == "2027-01-07 12:00"
  expect values(mail) == ["+22°30'"]
}

expect values(read(1, "Content-Transfer-Encoding: base64\r\n\r\nUkE6IDVo\r\n")) == ["5h"]
expect values(read(1, "Content-Type: text/html\n\n<p>RA: 5h<p>Dec: &minus;1")) == ["5h", "−1"]
expect read(1, "Date: Thu, 7 Jan 2027 13:00:00\n\nNo zone").sent is none

test "nothing is read from a mail that's cut short or badly encoded" {
  mail =
    read(1, each(multipart.cut_text("30'").0, "Content-Transfer-Encoding: base64\n\nUkE6IDVoC"))
  expect mail.damage is not none
  expect mail.drafts == []
}

test "no damage makes the reader panic" (position: u16, new_byte: u8?) {
  var bytes = copy multipart.bytes
  index = Int(position) % bytes.size
  if new_byte is some(byte) { bytes[index] = byte } else { bytes.truncate(index) }
  _ = read(1, bytes)
}
