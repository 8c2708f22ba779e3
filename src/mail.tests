import ./mailboxes { as_sent, attaching, attachment, with_parts }
import ./times

pub fn read(number: MailNumber, bytes: [u8]) -> Mail { read_all(number, bytes)[0] }

pub fn read_html(page: Str) -> Mail { read(1, "Content-Type: text/html; charset=utf-8\n\n{page}") }

pub fn own_drafts(mail: Mail) -> List<Draft> { mail.drafts.filter(draft => not draft.is_quoted) }
pub fn quoted_drafts(mail: Mail) -> List<Draft> { mail.drafts.filter(draft => draft.is_quoted) }

pub fn values(mail: Mail) -> List<Text> {
  own_drafts(mail).flat_map(draft => draft.lines.map(line => line.value))
}

const multipart = """
  Subject: =?utf-8?q?Nova_=C3=A9?=
  Date: Thu, 7 Jan 2027 13:00:00 +0100
  Content-Type: multipart/alternative; boundary=b

  --b
  Content-Type: text/plain; charset=iso-8859-1
  Content-Transfer-Encoding: quoted-printable

  Dec: +22=B0=
  30'
  --b
  Content-Type: text/html

  <p>Dec: +22&deg;30'</p>
  --b--
  """

test "the subject, the date and the plain text are decoded" {
  mail = read(1, multipart)
  expect mail.subject == "Nova é"
  expect mail.sent.map(times.format) == "2027-01-07 12:00"
  expect values(mail) == ["+22°30'"]
}

expect values(read(1, "Content-Transfer-Encoding: base64\r\n\r\nUkE6IDVo\r\n")) == ["5h"]
expect values(read(1, "Content-Type: text/html\n\n<p>RA: 5h<p>Dec: &minus;1")) == ["5h", "−1"]
expect read(1, "Date: Thu, 7 Jan 2027 13:00:00\n\nNo zone").sent is none

test "nothing is read from a mail that's cut short or badly encoded" {
  mail =
    read(1, each(multipart.cut_text("30'").0, "Content-Transfer-Encoding: base64\n\nUkE6IDVoC"))
  expect mail.damage is not none
  expect mail.drafts == []
}

test "no damage makes the reader panic" (position: u16, new_byte: u8?) {
  var bytes = as_sent(attaching("> RA: 1h", [multipart])).into_bytes()
  index = Int(position) % bytes.size
  if new_byte is some(byte) { bytes[index] = byte } else { bytes.truncate(index) }
  _ = read_all(1, bytes)
}

test "a forwarded mail keeps its own date, and shares a thread with its cover note" {
  forward = attaching("Priority: 1", ["Message-ID: <1@a>\n{multipart}"])
  [cover, alert] = read_all(1, as_sent(forward)) else panic("there are two")
  expect cover.role == :cover_note and values(cover) == ["1"]
  expect alert.role == :attached and values(alert) == ["+22°30'"]
  expect alert.sent.map(times.format) == "2027-01-07 12:00"
  expect cover.ids == ["1@a"]
}

const in_base64 = "Content-Transfer-Encoding: base64\n"

test "a digest's mails are read, even if encoded, and don't share a thread" {
  parts = [attachment("Message-ID: <1@a>\n\nRA: 1h"), attachment("ClJBOiA1aA==", in_base64)]
  mails = read_all(1, as_sent(with_parts("", parts)))
  expect mails.flat_map(values) == ["1h", "5h"]
  expect mails[0].ids == []
}

expect read_all(
  1,
  "Content-Type: multipart/digest; boundary=d\n\n--d\n\nSubject: A\n\nRA: 1h\n--d--\n",
).flat_map(values) == ["1h"]

test "mail that's nested too deeply is reported" {
  wrapper = "Content-Type: message/rfc822\n\n"
  expect read_all(1, wrapper.repeat(10) + "\nRA: 1h").flat_map(values) == ["1h"]
  expect read_all(1, wrapper.repeat(11) + "\nRA: 1h").any(each => each.damage is not none)
}

test "a badly encoded attached mail damages its cover note, but not the mails beside it" {
  parts = [attachment("ClJBOiA1a", in_base64), attachment("\nRA: 1h")]
  [cover, other] =
    read_all(1, as_sent(with_parts("RA: 2h\n> RA: 3h", parts))) else panic("there are two")
  expect cover.damage is not none and cover.drafts == []
  expect values(other) == ["1h"]
}

test "a forward that's cut short is refused with the mail that it carries" {
  [cover] = read_all(1, as_sent(attaching("RA: 5h", ["\nDec: +22"])).cut_text("2\n--").0)
    else panic("the attached mail isn't read")
  expect cover.damage is not none and cover.drafts == []
}

expect values(read(1, "Subject: A\nstray line\nTo: b@c\n\nRA: 1h")) == ["1h"]
