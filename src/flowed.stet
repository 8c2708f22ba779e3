// Joins the lines that a sender's program wrapped, in text that's marked format=flowed (RFC 3676).

const signature_mark = "-- "

// A line that ends in a space goes on in the next, if that has as many > marks. With DelSp, that
// space isn't part of the text.
pub fn unwrap(text: Str, deletes_space: Bool) -> Text {
  var out = "", open_depth: Int? = none
  for line in text.lines() {
    depth = line.skip(0, ">")
    words = line[depth..].trim_prefix(" ")
    if open_depth != depth or words == signature_mark { out.add("\n{line[..depth]}") }

    goes_on = words.ends_with(" ") and words != signature_mark
    out.add(if goes_on and deletes_space { words.trim_suffix(" ") } else { words })
    open_depth = if goes_on { depth } else { none }
  }

  out
}
