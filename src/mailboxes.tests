// The alerts and the mails that the tests are made of.

pub const sn_ab =
  "Target: SN 2027ab\nRA: 05:34:31.94\nDec: +22:00:52.2\nExpires: 2027-01-09 12:00 UT"

pub const at_cd = "Target: AT 2027cd\nRA: 08:00:00\nDec: +10:00:00\nExpires: 2027-01-09 12:00 UT"

// Their entries, as far as the list of mails.
pub const sn_ab_entry = """
  SN 2027ab  05:34:31.94 +22:00:52.2
    best     2027-01-08 05:52, airmass 1.01, 152.6° from a 0% moon (needs 10.1°)
    usable   2027-01-08 02:00 to 2027-01-08 10:21
    expires  2027-01-09 12:00
  """
pub const at_cd_entry = """
  AT 2027cd  08:00:00.00 +10:00:00.0
    best     2027-01-08 08:17, airmass 1.07, 165.2° from a 0% moon (needs 10.1°)
    usable   2027-01-08 04:16 to 2027-01-08 12:19
    expires  2027-01-09 12:00
  """

// Takes a request whose last line is its expiry.
pub fn expiring(request: Str, expiry: Str) -> Text {
  (before, some(_)) = request.cut_text("\nExpires: ") else panic("the request has an expiry")
  "{before}\nExpires: {expiry}"
}

const separator = "From alerts@example.org Thu Jan  7 12:00:00 2027\n"

// A mail as it's stored in a mailbox, so that several can be joined with +.
pub fn message(body: Str, headers: Str = "") -> Text {
  "{separator}{headers}Subject: Alert\n\n{body}\n\n"
}

// A mail without the line that begins it in a mailbox, if it has one.
pub fn as_sent(mail: Str) -> Text { mail.trim_prefix(separator) }

// Mail n is sent at n hours past eight.
pub fn ids_and_date(number: Int, answers: Int? = none) -> Text {
  parent = if answers is some(other) { "In-Reply-To: <{other}@x>\n" } else { "" }
  "Message-ID: <{number}@x>\n{parent}Date: 7 Jan 2027 {(8 + number).zero_pad(2)}:00 +0000\n"
}

pub fn posted(number: Int, body: Str, answers: Int? = none) -> Text {
  message(body, ids_and_date(number, answers))
}

pub fn posted_as_html(number: Int, page: Str) -> Text {
  message(page, "{ids_and_date(number)}Content-Type: text/html\n")
}

pub fn quoting(text: Str) -> Text { "> {text.replace("\n", "\n> ")}" }

pub fn as_text_forward(text: Str) -> Text {
  "From: ann@example.org\nDate: Thu, 7 Jan 2027 10:00 +0000\n\n{text}"
}

pub fn forwarding(mail: Str) -> Text { message(as_sent(mail), "Content-Type: message/rfc822\n") }

pub fn attaching(note: Str, mails: [Text], headers: Str = "") -> Text {
  with_parts(note, mails.map(mail => attachment(mail)), headers)
}

pub fn attachment(mail: Str, headers: Str = "") -> Text {
  "Content-Type: message/rfc822\n{headers}\n{as_sent(mail)}"
}

// The boundary goes by the parts' size, so it differs from any that's inside them.
pub fn with_parts(note: Str, parts: [Text], headers: Str = "") -> Text {
  boundary = "b{parts.sum(part => part.size)}b"
  enclosed = parts.map(part => "--{boundary}\n{part}\n").join("")
  message(
    "--{boundary}\n\n{note}\n{enclosed}--{boundary}--",
    "{headers}Content-Type: multipart/mixed; boundary={boundary}\n",
  )
}

// How a body is sent.
pub type Wrapping = plain | badly_encoded | forwarded | forwarded_badly_encoded

pub fn wrapped(body: Str, wrapping: Wrapping, headers: Str) -> Text {
  bad = "Content-Transfer-Encoding: rot13\n"
  forward = "{headers}Content-Type: message/rfc822\n"
  match wrapping {
    :plain => message(body, headers)
    :badly_encoded => message(body, "{headers}{bad}")
    :forwarded => message("Subject: Inner\n\n{body}", forward)
    :forwarded_badly_encoded => message("{bad}\n{body}", forward)
  }
}

pub table Body     | text: Str {
  alert            | sn_ab
  other_target     | "Target: B\nRA: 6h\nDec: +30\nExpires: 2027-01-08 09:00"
  name_only        | "Target: SN 2027ab"
  priority         | "Priority: high"
  sooner           | "Expires: 2027-01-08 03:00"
  moved            | "RA: 7h"
  out_of_range     | "Dec: +95"
  quotation        | "> Target: SN 2027ab\n> RA: 05:34:31.94"
  prose            | "Thanks!"
  new_quotation    | "> Priority: low"
  withdrawal       | "Status: withdrawn"
  other_withdrawal | "> Target: B\n> Status: retracted"
  revision         | "Status: revised"
}

pub type Parent = Int where 0 <= it <= 4  // There's no mail 0.
pub type FarParent = Int where 0 <= it <= 11
