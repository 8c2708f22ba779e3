// Separates what a mail's author wrote from the older mail that it quotes or forwards.
import unicode
import ./fields

pub data Layers { own: Text, quoted: List<Text> }  // The quoted texts are oldest first.

pub fn split(text: Str) -> Layers {
  // A layer is known by its count of > marks, and of the copied headers above it at that depth.
  var layers = Map<(Int, Int), List<Line>>(), headers_seen = Map<Int, Int>()
  lines = read_lines(text)
  for index, line in lines {
    if line.label() == "From" and begins_copied_header(lines, index) {
      headers_seen.increment(line.depth)
    }

    key = (line.depth, headers_seen.get(line.depth) else 0)
    layers.get_or_insert(key, []).push(line)
  }

  own = join_lines(layers.swap_remove((0, 0)) else [])
  oldest_first = layers.entry_list().sorted_by(layer => layer.key).reversed()
  Layers { own, quoted: oldest_first.map(layer => join_lines(layer.value)) }
}

// A line that isn't blank, without its > marks. Those with no blank between them share a paragraph.
data Line { depth: Int, paragraph: Int, text: Str }

fn read_lines(text: Str) -> List<Line> {
  var lines = List<Line>(), paragraph = 0
  for line in text.lines() {
    start = line.skip(0, ascii_set("> \t"))
    if unicode.trim(line[start..]).is_empty() {
      paragraph += 1
    } else {
      lines.push(Line { depth: line[..start].count(">"), paragraph, text: line[start..] })
    }
  }

  lines
}

// A blank line is left between paragraphs.
fn join_lines(lines: [Line]) -> Text {
  var text = ""
  for index, line in lines {
    if index > 0 and line.paragraph != lines[index - 1].paragraph { text.push('\n') }
    text.add("{line.text}\n")
  }

  text
}

fn Line.label(self) -> Str { @text.cut(':').0.trim_chars("*") }

// A forward, or a reply from Outlook, has no > marks. It copies the older mail below its header.
// But a writer's own lines can look like one, as "From: 03:00 UT" and "To: 05:00 UT" do.
fn begins_copied_header(lines: [Line], at: Size) -> Bool {
  from = lines[at]
  below = lines[at + 1..]
  next = find_next_field(below) else return false
  if from.text.has('@') or wraps_address(below[..next]) { return true }

  is_double_spaced = below[next].paragraph != from.paragraph
  before = lines[..at].find_last_where(line => ends_header(line, from, is_double_spaced)) else -1
  after = below.find_where(line => ends_header(line, from, is_double_spaced)) else below.size
  header = lines[before + 1..at + 1 + after]
  header.any(line => line.depth == from.depth and line.label() is "Sent" | "Subject")
}

// How many more lines a long sender's name and address can be wrapped onto.
const max_wrapped_lines = 2

// Takes the lines after a From, and looks for that header's next field.
fn find_next_field(lines: [Line]) -> Size? {
  for index, line in lines.first_items(max_wrapped_lines + 1) {
    if line.label() is "Sent" | "Date" | "To" | "Cc" | "Subject" | "Reply-To" { return index }
    is_labeled = line.text.find_in(ascii_set(":=")) is not none and not line.text.has('@')
    if is_labeled { break }
  }

  none
}

// "[mailto:ann@example.org]" goes on with the From line, but "Contact: ann@example.org" doesn't.
fn wraps_address(lines: [Line]) -> Bool {
  for line in lines {
    if line.text.contains(": ") or line.text.contains(" = ") { break }
    if line.text.has('@') { return true }
  }

  false
}

// Whether a line is beyond the header that `from` is in.
fn ends_header(line: Line, from: Line, is_double_spaced: Bool) -> Bool {
  line.label() == "From"
    or fields.leading_label(line.text) is not none
    or (line.paragraph != from.paragraph and not is_double_spaced)
}
