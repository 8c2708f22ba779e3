// Reads one message of the mailbox, and keeps only what it says about targets.
import zone
import extra/mime
import ./fields { Draft, MailNumber }
import ./html_text
import ./quotes

pub data Mail {
  number: MailNumber,
  subject: Text,
  sent: Moment?,
  ids: List<Text>,  // its own, and those of the mails that it answers
  drafts: List<Draft> = [],
  quoted: List<Draft> = [],  // from the older mail that it quotes or forwards
  damage: Text? = none,      // A damaged mail has no drafts, since a number may have lost its end.
}

pub fn read(number: MailNumber, bytes: [u8]) -> Mail {
  (message, problems) = mime.parse(bytes, mime.Limits {})
  mail = from_headers(number, message.headers)

  // A stray line in a header is common, and costs the body nothing.
  if problems.first_where(problem => problem is not :stray_line) is some(problem) {
    return Mail { ..mail, damage: "{problem}" }
  }

  text = body_text(message) catch error { return Mail { ..mail, damage: "{error}" } }
  layers = quotes.split(text)
  Mail {
    ..mail,
    drafts: fields.drafts(number, mail.sent, layers.own),
    quoted: layers.quoted.flat_map(older => fields.drafts(number, none, older)),
  }
}

pub fn Mail.is_silent(self) -> Bool {
  @drafts.is_empty() and @quoted.is_empty() and @damage is none
}

fn from_headers(number: MailNumber, headers: mime.Headers) -> Mail {
  ids = ["message-id", "in-reply-to", "references"].flat_map(
    name => mime.parse_message_ids(headers.get(name) else [])
  )
  Mail { number, subject: headers.get_text("subject") else "", sent: date_of(headers), ids }
}

fn date_of(headers: mime.Headers) -> Moment? {
  written = try headers.get_text("date")
  zone.parse_email_date(written)?.moment()
}

fn body_text(message: mime.Part) -> Text {
  var text = ""
  for part in message.body_parts("text/plain") {
    // Bytes that are lost in transfer are damage. A wrong charset only leaves a U+FFFD, which no
    // coordinate or time can be read through.
    _ = part.decoded_body_strict()
    decoded = part.text_lossy()
    is_html = part.headers.content_type() == "text/html"
    text.add(if is_html { html_text.convert(decoded) } else { decoded })
    text.add("\n")
  }

  text
}
