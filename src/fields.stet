// Finds the labeled lines, such as "RA: 05:34:31.9", in a mail's text.
import unicode

pub table Field   | title: Str {
  target          | "target"
  right_ascension | "right ascension"
  declination     | "declination"
  expiry          | "expiry"
  priority        | "priority"
}

type Label =
  | field(Field)
  | coordinates  // both on one line
  | position     // the same, unless it's a job in a signature
  | status
  | equinox
  | epoch

// Every label that's read, as `split_label` spells it.
table known_label(spelling: Str) -> Label? {
  "target" or "targetname" or "transient" or "object" => :field(:target)
  "ra" or "rightascension"         => :field(:right_ascension)
  "dec" or "decl" or "declination" => :field(:declination)
  "expires" or "expiry" or "expiration" or "deadline" or "validuntil" => :field(:expiry)
  "priority"                       => :field(:priority)
  "coordinates" or "coords" or "ra/dec" or "ra,dec" => :coordinates
  "position"                       => :position
  "status"                         => :status
  "equinox"                        => :equinox
  "epoch"                          => :epoch
  else                             => none
}

pub const position_and_expiry: List<Field> = [:right_ascension, :declination, :expiry]

// The words that a Status line may begin with. It isn't a Field, since a thread never passes it on.
pub table Status | withdraws: Bool {
  withdrawn      | true
  retracted      | true
  cancelled      | true
  canceled       | true
  revised        | false
  corrected      | false
  renewed        | false
}

// A mail's place in the mailbox, counting from 1.
pub type MailNumber = Int

// It's 0 until `threads.relate` has seen the whole mailbox. The mails of a digest share a
// MailNumber, but needn't share a thread.
pub type ThreadNumber = Int

// Where something was said.
pub data Origin { mail: MailNumber, thread: ThreadNumber = 0 }

// A line keeps its mail's date, since an expiry such as "6 hours" counts from then.
pub data Line { field: Field, value: Text, sent: Moment? }

// What one mail says about one target. It may be incomplete or wrong.
pub data Draft {
  origin: Origin,
  lines: List<Line>,
  other_equinox: Equinox? = none,  // one that isn't J2000
  status: Status? = none,
  sent: Moment? = none,     // its own mail's date, which quoted text doesn't have
  is_quoted: Bool = false,  // or forwarded as text
}

// As it was written. It's shared, since it reaches many drafts however long it is.
pub type Equinox = Frozen<Text>

pub fn Draft.has(self, field: Field) -> Bool { @lines.any(line => line.field == field) }

pub fn Draft.lines_for(self, field: Field) -> List<Line> {
  @lines.filter(line => line.field == field)
}

pub fn Draft.values(self, field: Field) -> List<Text> { @lines_for(field).map(line => line.value) }
pub fn Draft.name(self) -> Text? { @values(:target).first() }
pub fn Draft.is_withdrawal(self) -> Bool { @status?.withdraws else false }
pub fn Draft.says_revised(self) -> Bool { @status is some(status) and not status.withdraws }

// Takes one writer's text.
pub fn drafts(mail: MailNumber, sent: Moment?, text: Str) -> List<Draft> {
  claim every draft in result { draft.origin.mail == mail }
  claim every a in result {
    every b in result {
      a.is_withdrawal() or b.is_withdrawal() or a.other_equinox == b.other_equinox
    }
  }

  sections = split_by_target(text)
  other_equinox = find_other_equinox(sections)
  var found = sections.map(section => read_section(section, mail, sent, other_equinox))
  found.retain(draft => not draft.says_nothing())
  found
}

fn Draft.says_nothing(self) -> Bool {
  @lines.is_empty() and @other_equinox is none and @status is none
}

// The labeled lines that are about one target.
type Section = List<Labeled>

// Each target line after the first begins another section, along with any Status and Priority lines
// that open its paragraph.
fn split_by_target(text: Str) -> List<Section> {
  var sections = List<Section>(), current = List<Labeled>(), has_target = false
  for paragraph in text.lines().split_where(line => unicode.trim(line).is_empty()) {
    lines = paragraph.filter_map(split_line)
    var opens_section = opens_with_target(lines)
    for line in take lines {
      is_target = line.label is :field(:target)
      if has_target and (is_target or opens_section) {
        sections.push(replace(edit current, []))
        has_target = false
      }

      opens_section = false
      if is_target { has_target = true }
      current.push(line)
    }
  }

  sections.push(current)
  sections
}

// The first one that's stated goes for all of a writer's requests.
fn find_other_equinox(sections: [Section]) -> Equinox? {
  for section in sections {
    if section.first_where(states_other_equinox) is some(line) { return Frozen.of(line.written) }
  }

  none
}

fn read_section(
  section: [Labeled],
  mail: MailNumber,
  sent: Moment?,
  other_equinox: Equinox?,
) -> Draft {
  claim result.origin.mail == mail
  claim result.is_withdrawal() or result.other_equinox == other_equinox

  var draft = Draft { origin: Origin { mail }, lines: [], status: deciding_status(section), sent }
  for line in section {
    for (field, value) in read_line(line) { draft.lines.push(Line { field, value, sent }) }
  }

  // A withdrawal keeps only its name, so that nothing else in it can reach its thread.
  if draft.is_withdrawal() {
    draft.lines.retain(line => line.field is :target)
  } else {
    draft.other_equinox = other_equinox
  }

  draft
}

// The first withdrawal wins, or else the last status.
fn deciding_status(section: [Labeled]) -> Status? {
  statuses = section.filter_map(read_status)
  statuses.first_where(status => status.withdraws) else statuses.last()
}

// Names are the same if they differ only in case and spacing, as "AT 2027abc" and "at2027ABC" do.
pub fn name_key(name: Str) -> Text { unicode.name_key(unicode.words(name).join("")) }

// A line that has a known label and a value.
data Labeled { label: Label, remark: Text, written: Text }

const label_ends = ascii_set(":=")

fn split_line(line: Str) -> Labeled? {
  at = try line.find_in(label_ends)
  (spelling, remark) = split_label(line[..at])
  label = try known_label(spelling)
  written = unicode.words(without_emphasis(line[..at], line[at + 1..])).join(" ")
  if written.is_empty() { none } else { Labeled { label, remark, written } }
}

// Whether a paragraph's first label, other than Status and Priority, is a target's.
fn opens_with_target(paragraph: [Labeled]) -> Bool {
  first = paragraph.first_where(line => line.label is not :status | :field(:priority))
  first is some(line) and line.label is :field(:target)
}

// An epoch is usually the date of an observation.
fn states_other_equinox(line: Labeled) -> Bool {
  value = line.written.upper_ascii()
  match line.label {
    :equinox => value is not "J2000" | "J2000.0" | "2000" | "2000.0" | "ICRS"
    :epoch => value is "B1950" | "B1950.0" | "1950" | "1950.0"
    else => false
  }
}

fn read_status(line: Labeled) -> Status? {
  if line.label is not :status { return none }
  words =
    unicode.split_where(line.written, c => c.is_space() or unicode.is_punctuation_or_symbol(c))
  Status.from_name((try words.first_where(word => not word.is_empty())).lower_ascii())
}

fn read_line(line: Labeled) -> List<(Field, Text)> {
  Labeled { label, remark, written } = line
  match label {
    :field(:target) => [(:target, written)]
    :field(field) => [(field, with_remark(written, remark))]
    :position if not written.bytes.any(byte => byte.is_digit()) => []
    :coordinates | :position => {
      (first, second) = split_pair(written) else (written[..], written[..0])
      [(:right_ascension, with_remark(first, remark)), (:declination, with_remark(second, remark))]
    }
    :status | :equinox | :epoch => []
  }
}

const emphasis = ascii_set("*_")

// Plain text has *bold* and _underlined_ words. Only pairs of marks go, so Sgr A* keeps its star.
fn without_emphasis(label: Str, written: Str) -> Str {
  var value = unicode.trim(written)

  // Marks that are still open at the end of the label close right after it, or at the line's end.
  opening = opening_marks(label.trim_prefix("* ").trim_prefix("- "))
  if not label.trim_end().ends_with(opening) {
    value = unicode.trim(value.strip_prefix(opening) else value.trim_suffix(opening))
  }

  marks = opening_marks(value)
  if value[marks.size..].strip_suffix(marks) is some(inside) { inside } else { value }
}

fn opening_marks(text: Str) -> Str { text[..text.skip(0, emphasis)] }

// A quantity is a coordinate or a time, which a unit, a zone or another number may follow.
pub type ValueKind = quantity | word

// If a text begins with a known label, returns the kind of value that it's for, and the rest of the
// text, from the : or = on.
pub fn leading_label(text: Str) -> (ValueKind, Str)? {
  at = try text.find_in(label_ends)
  (value_kind(try known_label(split_label(text[..at]).0)), text[at..])
}

fn value_kind(label: Label) -> ValueKind {
  match label {
    :field(:right_ascension | :declination | :expiry) | :coordinates | :position => :quantity
    :field(:target | :priority) | :status | :equinox | :epoch => :word
  }
}

// Splits "* R.A. (deg)" into "ra" and "deg". A whole line of HTML superscript has a ^ before it.
fn split_label(written: Str) -> (Text, Text) {
  (label, remark) = written.cut('(')
  plain = unicode.words(label).join("").trim_chars(ascii_set("-*_^")).replace(".", "").lower_ascii()
  (plain, (remark else "").trim_chars(ascii_set(") \t*_")))
}

// A label's remark is read as part of the value. So "(deg)" or "(UTC)" takes effect, and one that
// isn't understood, such as "(B1950)", makes the value unreadable instead of being ignored.
fn with_remark(value: Str, remark: Str) -> Text {
  added = unicode.words(remark).map(word => set_apart(word.trim_chars(",")))
  words = unicode.words(value).map(word => Text(word)) + added
  words.filter(word => not names_j2000(word)).join(" ")
}

// The 1 of "Dec (1): 22" must not pass for minutes. An offset such as -0700 has a sign, and stays.
fn set_apart(word: Str) -> Text {
  is_number = word.bytes.any(byte => byte.is_digit()) and word.find_in(ascii_set("+-")) is none
  if is_number { "({word})" } else { word }
}

fn names_j2000(word: Str) -> Bool {
  word.trim_chars(ascii_set("()")).upper_ascii() is "J2000" | "J2000.0" | "ICRS"
}

// Splits two coordinates at a comma, at the declination's sign, or between two words.
fn split_pair(text: Str) -> (Str, Str)? {
  if text.cut(',') is (first, some(second)) and not may_be_decimal_comma(first, second) {
    return (first.trim(), second.trim())
  }

  for sign in [" +", " -", " −", " –"] {
    if text.find_bytes(sign) is some(at) { return (text[..at], text[at + 1..]) }
  }

  [first, second] = unicode.words(text) else return none
  (first, second)
}

// In "05:30 22,5" the space may be what parts the two, but in "05:30,22.5" only the comma can be.
fn may_be_decimal_comma(before: Str, after: Str) -> Bool {
  (some(left), some(right)) = (before.bytes.last(), after.bytes.first()) else return false
  words = unicode.words("{before},{after}").count(word => not names_j2000(word))
  left.is_digit() and right.is_digit() and words > 1
}
