import ./mail { read, values }

test "a line that the sender's program wrapped is read whole" {
  expect values(read(1, "Content-Type: text/plain; format=flowed\n\nDec: +22 \n30 00\n"))
    == ["+22 30 00"]
}

type Width = Int where 1 <= it <= 40

// Wraps as RFC 3676 says. With DelSp, a line can be broken inside a word.
fn wrap(line: Str, marks: Str, width: Width, deletes_space: Bool) -> Text {
  var out = "{marks} ", used = 0
  for char in line.chars {
    out.push_char(char)
    used += 1
    if used >= width and (deletes_space or char == ' ') {
      out.add("{if deletes_space { " " } else { "" }}\r\n{marks} ")
      used = 0
    }
  }

  "{out}\r\n"
}

test "flowed text says the same at any width" (width: Width, deletes_space: Bool) {
  text = "Target: SN 2027 a\nCoords: 5 34 31 -22 00 52\nIt's not at RA: 1h\nExpires: 8 Jan 2027 04:00 +0900"
  var plain = "\n", flowed = "Content-Type: text/plain; Format=Flowed"
  flowed.add(if deletes_space { "; DelSp=Yes\n\n" } else { "\n\n" })
  for marks in ["", ">", ">>"] {
    for line in text.lines() {
      plain.add("{marks} {line}\n")
      flowed.add(wrap(line, marks, width, deletes_space))
    }
  }

  expect read(1, flowed) == read(1, plain)
}

test "only flowed text is joined, and never to a quotation or a signature" {
  flowed = "Content-Type: text/plain; format=flowed\n\n"
  expect values(read(1, "\nDec: +22 \n30")) == ["+22"]
  expect values(read(1, "{flowed}Dec: +22 \n{each("> 30", "-- \nAnn")}")) == ["+22"]
  expect values(read(1, "{flowed}-- \nDec: +22")) == ["+22"]
}
