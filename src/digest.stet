// Takes apart a digest that a list has sent as one plain text.
import unicode
import extra/mime

pub data Digest { cover_note: Text, items: List<Item> = [] }

// One of its mails.
pub data Item { headers: mime.Headers, text: Text }

// Any other mail is all cover note.
pub fn split(subject: Str, take text: Text) -> Digest {
  if not has_word(subject, "digest") { return Digest { cover_note: text } }

  sections = split_before_rules(text)
  var found = Digest { cover_note: sections[0] }
  for section in sections[1..] {
    if read_item(section) is some(item) {
      found.items.push(item)
    } else if edit found.items.last() is some(item) {
      item.text.add(section)
    } else {
      found.cover_note.add(section)
    }
  }

  found
}

fn has_word(text: Str, word: Str) -> Bool {
  text.lower_ascii()
    .char_list()
    .split_where(char => not unicode.is_letter(char) and not char.is_digit())
    .any(each => each == word.char_list())
}

const min_hyphens = 30

// Each section after the first begins with a line of hyphens. A blank line is left empty, so that
// it ends a header.
fn split_before_rules(text: Str) -> List<Text> {
  var sections = List<Text>(), current = ""
  for line in text.lines() {
    if line.size >= min_hyphens and line.skip(0, "-") == line.size {
      sections.push(replace(edit current, ""))
    }

    if not unicode.trim(line).is_empty() { current.add(line) }
    current.push('\n')
  }

  sections.push(current)
  sections
}

fn read_item(section: Str) -> Item? {
  rule_end = section.skip(0, "-")
  below = section[section.skip(rule_end, "\n")..]
  headers = mime.Headers.parse(below)
  if headers.get("from") is none { return none }
  Item { headers, text: below[headers.raw.size..] }
}
