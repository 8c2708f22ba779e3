import server/scenarios { run_command }
import ./command { dark_night, kitt_peak, lists, with_tool }
import ./mail { Mail, read, read_all, values }
import ./mailboxes {
  Body, FarParent, Parent, as_sent, at_cd, at_cd_entry, attaching, expiring, forwarding,
  ids_and_date, message, posted, sn_ab, sn_ab_entry,
}

const rule = "------------------------------"

fn split_count(subject: Str, between: Str) -> Int {
  read_all(1, "Subject: {subject}\n\nRA: 1h\n{between}\n\nRA: 2h").size - 1
}

test "only a subject with the word digest makes a digest" {
  for subject in ["digest", "ToO DIGEST, Vol 3", "[too-Digest] 7", "=?utf-8?b?RGlnZXN0?="] {
    expect split_count(subject, "{rule}\nFrom: Ann") == 1
  }

  for subject in ["", "Alerts", "Indigestion", "Digests", "Digestão"] {
    expect split_count(subject, "{rule}\nFrom: Ann") == 0
  }
}

test "only a line of 30 hyphens, and then a header with a From, begins a digest's mail" {
  for between in [
    "{rule}-\n \n\t\nfrom: Ann",
    "{rule}\nSubject: A long\n\tone\nFrom: Ann",
    "{rule}\n\n{rule}\n\nFrom: Ann",
  ] {
    expect split_count("Digest", between) == 1
  }

  for between in [
    "{rule[1..]}\nFrom: Ann",
    "{rule} cut here\nFrom: Ann",
    " {rule}\nFrom: Ann",
    "> {rule}\n> From: Ann",
    "{rule}\n> From: Ann",
    "{rule}\nSubject: A\nDate: today",
    "{rule}\nSubject: A\n \nFrom: Ann",
    "{rule}\nSee below\nFrom: Ann",
  ] {
    text = "\n\nRA: 1h\n{between}\n\nRA: 2h"
    [whole] = read_all(1, "Subject: Digest{text}") else panic("it isn't split")
    expect Mail { ..whole, subject: "Other" } == read(1, "Subject: Other{text}")
  }
}

test "a line of hyphens inside a digest's mail doesn't end it" {
  mails = read_all(1, "Subject: Digest\n\n{rule}\nFrom: Ann\n \nRA: 1h\n{rule}\nDec: +1\n{rule}")
  expect mails.map(values) == [[], ["1h", "+1"]]
}

test "a digest's mail is taken as it stands, whatever its header says" {
  header = each(
    "Content-Transfer-Encoding: base64",
    "Content-Transfer-Encoding: quoted-printable",
    "Content-Transfer-Encoding: rot13",
    "Content-Type: text/html",
    "Content-Type: text/plain; charset=iso-8859-1; format=flowed",
    "Content-Type: multipart/mixed; boundary=b",
    "Content-Type: message/rfc822",
  )
  text = "Target: <b>A=42 \nDec: +22°"
  [_, inner] = read_all(1, "Subject: Digest\n\n{rule}\nFrom: Ann\n{header}\n\n{text}")
    else panic("there are two")
  expect inner.damage is none and values(inner) == ["<b>A=42", "+22°"]
}

test "a plain digest's mails count as attached, beside others and in depth" {
  text = "RA: 1h\n{rule}\nFrom: Ann\n\nRA: 2h"
  mails = read_all(1, as_sent(attaching(text, ["\nRA: 3h"], "Subject: Digest\n")))
  expect mails.flat_map(values) == ["1h", "2h", "3h"] and mails[0].ids == []

  (wrapper, digest) = ("Content-Type: message/rfc822\n\n", "Subject: Digest\n\n{text}")
  expect read_all(1, wrapper.repeat(9) + digest).flat_map(values) == ["1h", "2h"]
  expect read_all(1, wrapper.repeat(10) + digest).last()?.damage == "it's nested too deeply"
}

// A mail as Mailman puts it in a plain digest. Mail n is sent at n hours past noon.
fn digested(number: Int, subject: Str, body: Str, headers: Str = "") -> Text {
  """
    {"-".repeat(if number == 1 { 70 } else { 30 })}

    Message: {number}
    Date: Thu, 7 Jan 2027 {12 + number}:00:00 +0000
    From: a@example.org
    To: too@example.org
    Subject: {subject}
    Message-ID: <d{number}@x>
    {headers}
    {body}


    """
}

fn issue_seven(mails: [Text]) -> Text {
  message(
    "Today's topics are below.\n\n{mails.join("")}{"-".repeat(30)}\n\nEnd of ToO Digest",
    "Date: 7 Jan 2027 20:00:00 +0000\nSubject: ToO Digest, Vol 3, Issue 7\n",
  )
}

test "each mail of a plain digest has its own expiry and date" with scenarios {
  mailbox = issue_seven([
    digested(1, "ToO", sn_ab.cut_text("\nExpires").0),
    digested(2, "Call for proposals", "Proposals for 2027B are invited.\nDeadline: 2027-03-31"),
    digested(3, "Another ToO", expiring(at_cd, "20 hours")),
  ])
  with_tool(() => {
    expect lists(mailbox) == """
      ACCEPTED (1)
      {at_cd_entry.replace("12:19", "10:59").replace("01-09 12:00", "01-08 11:00")}
        mail     1

      REFUSED (2)
      SN 2027ab
        reason   no expiry is given
        mail     1
      (no name)
        reason   no target is given
        mail     1

      NO REQUEST FOUND (1)
      mail 1, cover note: ToO Digest, Vol 3, Issue 7

      """
  })
}

test "each mail of a plain digest has its own subject and ids" with scenarios {
  mailbox = issue_seven([
    digested(1, "ToO", sn_ab),
    digested(2, "Dome repairs", "The dome is closed on Monday."),
    digested(3, "Re: ToO", "Priority: urgent", "In-Reply-To: <d1@x>\n"),
  ])
  with_tool(() => {
    expect lists(mailbox) == """
      ACCEPTED (1)
      {sn_ab_entry.replace("52.2\n", "52.2  priority urgent\n")}
        mail     1

      REFUSED (0)

      NO REQUEST FOUND (2)
      mail 1, cover note: ToO Digest, Vol 3, Issue 7
      mail 1, attached: Dome repairs

      """
  })
}

// How a digest's one text is sent.
type Transfer = as_it_is | with_crlf | quoted_printable | flowed | html | in_a_forward

fn transferred(text: Str, headers: Str, transfer: Transfer) -> Text {
  match transfer {
    :as_it_is => message(text, headers)
    :with_crlf => message(text, headers).replace("\n", "\r\n")
    :quoted_printable =>
      message(text.replace("-", "=2D"), "{headers}Content-Transfer-Encoding: quoted-printable\n")
    :flowed => message(
      text.replace("Subject: ", "Subject: \n"),
      "{headers}Content-Type: text/plain; format=flowed\n",
    )
    :html => message(
      text.replace("<", "&lt;").replace("\n", "<br>\n"),
      "{headers}Content-Type: text/html\n",
    )
    :in_a_forward => forwarding(message(text, headers))
  }
}

data Digested { body: Body, parent: FarParent?, has_id: Bool, adds_length: Bool, is_spaced: Bool }

test "a plain digest gets the same report as the same mails attached" (
  note: Body,
  first: Digested,
  others: List<Digested>,
  transfer: Transfer,
  reply: (Body, Parent),
) with scenarios {
  var text = "{note.text}\n", stored = List<Text>()
  for index, each in [first] + others.first_items(6) {
    ids = ids_and_date(index + 2, each.parent)
    stored.push(
      message(
        if each.adds_length { "{each.body.text}\nExpires: 20 hours" } else { each.body.text },
        "From: Ann\n{if each.has_id { ids } else { ids.replace("Message-ID", "Other-ID") }}",
      ).replace("Alert", "Number {index}")
    )
    text.add("{"-".repeat(30 + index)}\n{if each.is_spaced { "\n\n" } else { "" }}")
    text.add(as_sent(stored[index]))
  }

  headers = "{ids_and_date(1)}Subject: Daily digest\n"
  var attached = attaching(note.text, stored, headers)
  if transfer is :in_a_forward { attached = forwarding(attached) }
  later = posted(12, reply.0.text, answers: reply.1)
  with_tool(() => {
    options = "- {kitt_peak} {dark_night}"
    expect run_command(options, input: transferred(text, headers, transfer) + later)
      == run_command(options, input: attached + later)
  })
}
