// Separates what a mail's author wrote from the older mail that it quotes or forwards.

pub data Layers { own: Text, quoted: List<Text> }  // The quoted texts are oldest first.

pub fn split(text: Str) -> Layers {
  // A layer is known by its count of > marks, and of the copied headers above it at that depth.
  var layers = Map<(Int, Int), Text>(), headers_seen = Map<Int, Int>()
  lines = text.lines().map(unquote)
  for index, (depth, line) in lines {
    if lines.get(index + 1) is some((_, next)) and begins_copied_header(line, next) {
      headers_seen.increment(depth)
    }

    layers.get_or_insert((depth, headers_seen.get(depth) else 0), "").add("{line}\n")
  }

  own = layers.swap_remove((0, 0)) else ""
  oldest_first = layers.entry_list().sorted_by(layer => layer.key).reversed()
  Layers { own, quoted: oldest_first.map(layer => layer.value) }
}

fn unquote(line: Str) -> (Int, Str) {
  start = line.skip(0, ascii_set("> \t"))
  (line[..start].count(">"), line[start..])
}

// A forward, or a reply from Outlook, has no > marks. It copies the older mail below its header.
fn begins_copied_header(line: Str, next: Str) -> Bool {
  label(line) == "From" and label(next) is "Sent" | "Date" | "To" | "Subject" | "Reply-To"
}

fn label(line: Str) -> Str { line.cut(':').0.trim_chars("*") }
