// Reads a report back from its text, as the duty astronomer would.
import time

pub data Entry { section: Text, heading: Text, details: List<(Text, Text)> = [] }

// Takes the report from its first list on.
pub fn entries(report: Str) -> List<Entry> {
  var found = List<Entry>()
  for block in report.split_text("\n\n") {
    lines = block.lines()
    (section, some(count)) = lines[0].cut_text(" (") else panic("a list has a count")
    before = found.size
    for line in lines[1..] {
      if line.starts_with("  ") {
        found[found.size - 1].details.push((line[..11].trim(), line[11..]))
      } else {
        found.push(Entry { section, heading: line })
      }
    }

    expect count == "{found.size - before})"
  }

  found
}

pub fn Entry.values(self, label: Str) -> List<Text> {
  @details.filter(detail => detail.0 == label).map(detail => detail.1)
}

// The time that a label's only line starts with.
pub fn Entry.time(self, label: Str) -> Moment {
  [value] = @values(label) else panic("there's one such line")
  minute(value)
}

pub fn Entry.spans(self) -> List<(Moment, Moment)> {
  @values("usable").map(value => (minute(value), minute(value[20..])))
}

fn minute(text: Str) -> Moment {
  time.parse("{text[..10]}T{text[11..16]}:00Z") else panic("it starts with a time")
}

pub fn has_position(entry: Entry) -> Bool { not entry.values("expires").is_empty() }

pub fn mails_of(entry: Entry) -> List<Int> {
  line = entry.values("mail").first().map(numbers => "mail {numbers}") else entry.heading
  listed_mails(line).keys()
}

pub fn listed_mails(report: Str) -> Set<Int> {
  var found = Set<Int>()
  for line in report.lines() {
    numbers = line.trim().strip_prefix("mail ") else continue
    for number in numbers.cut(':').0
        .trim_suffix(", cover note")
        .trim_suffix(", attached")
        .split(',') {
      found.add(number.trim().to_int() else panic("a mail is listed by its number"))
    }
  }

  found
}

pub fn number(word: Str) -> F64 {
  word.replace("°", "").trim_chars(ascii_set(",%)")).to_float() else panic("it's a number")
}
