// Separates what a mail's author wrote from the older mail that it quotes or forwards.
import unicode

pub data Layers { own: Text, quoted: List<Text> }  // The quoted texts are oldest first.

pub fn split(text: Str) -> Layers {
  // A layer is known by its count of > marks, and of the copied headers above it at that depth.
  var layers = Map<(Int, Int), Text>(), headers_seen = Map<Int, Int>()
  lines = text.lines().map(unquote).filter(((_, line)) => not unicode.trim(line).is_empty())
  for index, (depth, line) in lines {
    if label(line) == "From" and continues_header(lines[index + 1..]) {
      headers_seen.increment(depth)
    }

    layers.get_or_insert((depth, headers_seen.get(depth) else 0), "").add("{line}\n")
  }

  own = layers.swap_remove((0, 0)) else ""
  oldest_first = layers.entry_list().sorted_by(layer => layer.key).reversed()
  Layers { own, quoted: oldest_first.map(layer => layer.value) }
}

fn unquote(line: Str) -> (Int, Str) {
  start = line.skip(0, ascii_set("> \t"))
  (line[..start].count(">"), line[start..])
}

// How many more lines a long sender's name and address can be wrapped onto.
const max_wrapped_lines = 2

// A forward, or a reply from Outlook, has no > marks. It copies the older mail below its header.
// This takes the lines after a From, and looks for that header's next field.
fn continues_header(lines: [(Int, Str)]) -> Bool {
  for (_, line) in lines.first_items(max_wrapped_lines + 1) {
    if label(line) is "Sent" | "Date" | "To" | "Cc" | "Subject" | "Reply-To" { return true }
    is_labeled = line.find_in(ascii_set(":=")) is not none and not line.has('@')
    if is_labeled { break }
  }

  false
}

fn label(line: Str) -> Str { line.cut(':').0.trim_chars("*") }
