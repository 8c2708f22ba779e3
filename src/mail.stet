// Reads one message of the mailbox, and keeps only what it says about targets.
import system
import zone
import extra/mbox
import extra/mime
import ./digest
import ./fields { Draft, MailNumber, ThreadNumber }
import ./flowed
import ./html_text
import ./quotes

pub table Role | remark: Str {
  whole        | ""
  cover_note   | ", cover note"
  attached     | ", attached"
}

pub data Mail {
  number: MailNumber,
  role: Role = :whole,
  subject: Text,
  sent: Moment?,
  ids: List<Text>,  // its own, and those of the mails that it answers
  thread: ThreadNumber = 0,
  drafts: List<Draft> = [],  // those of the mail that it quotes or forwards, and then its own
  damage: Text? = none,      // A damaged mail has no drafts, since a number may have lost its end.
}

// Mail that's nested deeper is reported as damaged. Each level costs another pass over its bytes.
const max_nesting = 10

// The report names a mail by its own number or its drafts'. Nothing is read from a damaged one.
spec fn is_sound(mail: Mail, number: MailNumber) -> Bool {
  mail.number == number
    and (every draft in mail.drafts { draft.origin.mail == number })
    and (mail.damage is none or mail.drafts.size == 0)
}

// Reads a message of the mailbox. Its Content-Length may be true, and keep a sentence such as "From
// 03:00:00 on 8 Jan 2027" from splitting it, or be forged to take in the mails after it. So it's
// read whole, and any mails that start inside it are read too, as if they were attached.
pub fn read_stored(number: MailNumber, bytes: [u8]) -> List<Mail> {
  claim result.size > 0 and every each in result { is_sound(each, number) }

  var mails = read_all(number, bytes)
  if mime.Headers.parse(bytes).get("content-length") is none { return mails }
  for index, piece in split_at_separators(bytes)[1..] {
    headers = mime.Headers.parse(piece)
    if ["from", "subject", "message-id"].any(name => headers.get(name) is not none) {
      // A negative place isn't that of any real attachment.
      mails.append(read_all(number, piece, place: [-1 - index]))
    }
  }

  mails
}

fn split_at_separators(bytes: [u8]) -> List<List<u8>> {
  var reader = mbox.Reader.new(), pieces = List<List<u8>>()
  reader.trusts_content_length = false
  reader.max_message_bytes = system.no_limit
  var unread: List<u8>? = concat(["From -\n", bytes])
  loop {
    next = reader.next(() => unread.take()) catch _ {
      panic("it starts with a separator, and has no limit")
    }

    pieces.push((next else return pieces).bytes)
  }
}

// Returns the message, followed by the mails that are attached to it, as in a forward or a digest.
// `place` says which attachment this is, at each level down from the mailbox.
pub fn read_all(number: MailNumber, bytes: [u8], place: [Int] = []) -> List<Mail> {
  claim result.size > 0 and every each in result { is_sound(each, number) }

  nesting = place.size
  (message, problems) = mime.parse(bytes, mime.Limits {})
  var (mail, attached) = read_message(number, message, problems)
  enclosures = message.attachments().filter(is_mail)
  carried = attached.size + enclosures.size
  if nesting > 0 { mail.role = :attached } else if carried > 0 { mail.role = :cover_note }
  if nesting == max_nesting and carried > 0 { mail.mark_damaged("it's nested too deeply") }
  if problems.any(is_damage) or nesting == max_nesting { return [mail] }

  for index, enclosure in enclosures {
    enclosed = enclosure.decoded_body_strict() catch error {
      mail.mark_damaged("{error}")
      continue
    }

    attached.append(read_all(number, enclosed, place + [index]))
  }

  // A forward is in the thread of the mail that it carries, but a digest's mails are unrelated.
  if carried == 1 and edit attached.first() is some(forwarded) {
    if forwarded.ids.is_empty() { forwarded.ids.push(made_up_id(number, place)) }
    mail.ids.extend(forwarded.ids)
  }

  attached.insert(0, mail)
  attached
}

// It can't be a real id, since those have no spaces.
fn made_up_id(number: MailNumber, place: [Int]) -> Text { "mail {number} at {place}" }

fn is_mail(part: mime.Part) -> Bool {
  part.headers.content_type() is "message/rfc822" | "message/global"
}

// A stray line in a header is common, and costs the body nothing.
fn is_damage(problem: mime.RecoverableError) -> Bool { problem is not :stray_line }

pub fn Mail.mark_damaged(edit self, reason: Str) {
  claim @damage is not none and is_sound(self, old @number)

  @damage = reason
  @drafts.clear()
}

// If it's a plain digest, this also returns the mails in its text.
fn read_message(
  number: MailNumber,
  message: mime.Part,
  problems: [mime.RecoverableError],
) -> (Mail, List<Mail>) {
  claim is_sound(result.0, number) and every each in result.1 { is_sound(each, number) }

  mail = from_headers(number, message.headers)
  if problems.first_where(is_damage) is some(problem) {
    return (Mail { ..mail, damage: "{problem}" }, [])
  }

  text = body_text(message) catch error { return (Mail { ..mail, damage: "{error}" }, []) }
  parts = digest.split(mail.subject, text)
  attached = parts.items.map(item => {
    with_drafts(Mail { ..from_headers(number, item.headers), role: :attached }, item.text)
  })

  (with_drafts(mail, parts.cover_note), attached)
}

fn with_drafts(take mail: Mail, text: Str) -> Mail {
  claim if (old mail).damage is none { is_sound(result, (old mail).number) }

  layers = quotes.split(text)
  mail.drafts = layers.quoted.flat_map(older => fields.drafts(mail.number, none, older))
  mail.mark_quoted()
  mail.drafts.append(fields.drafts(mail.number, mail.sent, layers.own))
  mail
}

pub fn Mail.mark_quoted(edit self) {
  for edit draft in @drafts { draft.is_quoted = true }
}

pub fn Mail.is_silent(self) -> Bool { @drafts.is_empty() and @damage is none }

fn from_headers(number: MailNumber, headers: mime.Headers) -> Mail {
  ids = ["message-id", "in-reply-to", "references"].flat_map(
    name => mime.parse_message_ids(headers.get(name) else [])
  )
  Mail { number, subject: headers.get_text("subject") else "", sent: date_of(headers), ids }
}

fn date_of(headers: mime.Headers) -> Moment? {
  written = try headers.get_text("date")
  zone.parse_email_date(written)?.moment()
}

fn body_text(message: mime.Part) -> Text {
  var text = ""
  for part in message.body_parts("text/plain") {
    // Bytes that are lost in transfer are damage. A wrong charset only leaves a U+FFFD, which no
    // coordinate or time can be read through.
    _ = part.decoded_body_strict()
    text.add("{as_shown(part)}\n")
  }

  text
}

// A part's text, in the lines that a mail program shows.
fn as_shown(part: mime.Part) -> Text {
  decoded = part.text_lossy()
  if part.headers.content_type() == "text/html" { return html_text.convert(decoded) }
  if not has_parameter(part, "format", "flowed") { return decoded }
  flowed.unwrap(decoded, deletes_space: has_parameter(part, "delsp", "yes"))
}

fn has_parameter(part: mime.Part, name: Str, value: Str) -> Bool {
  part.headers.param_lossy("content-type", name) is some(given) and given.lower_ascii() == value
}
