// Puts a label's cell and its value on one line, as an HTML table is turned into text.
import unicode
import ./fields { ValueKind }

// The row that's being written. Its positions are in the text so far, which each method is given.
pub type Row { cell: Cell?, previous: Previous }

pub fn Row.new() -> Row { Row { cell: none, previous: :other } }

data Cell {
  start: Size,
  shown: (Size, Size)? = none,  // where the text that isn't blank starts and ends
  holds_table: Bool = false,
}

// What the cell before this one was.
type Previous = label(ValueKind, end: Size) | value(ValueKind) | other

// `text` is on one line.
pub fn Row.write(edit self, edit out: Text, text: Str) {
  start = out.size
  out.add(text)
  if unicode.trim(text).is_empty() { return }
  if edit @cell is some(cell) {
    cell.shown = (cell.shown?.0 else start, out.size)
  } else {
    @previous = :other
  }
}

// `new_line` is a line break, with the > marks of the quotation that the table is in.
pub fn Row.start_tag(edit self, edit out: Text, tag: Str, new_line: Str) {
  // A cell that begins with a table has that table's first cell as its first line.
  if edit @cell is some(cell) and cell.shown is none and (cell.holds_table or tag == "table") {
    cell.holds_table = true
    return
  }

  @end_tag(edit out, tag, new_line)
  if tag is "td" | "th" { @cell = Cell { start: out.size } }
}

pub fn Row.end_tag(edit self, edit out: Text, tag: Str, new_line: Str) {
  if tag is not "td" | "th" | "tr" | "table" { return }
  if @cell.take() is some(cell) { @previous = join(edit out, @previous, cell, new_line) }
  if tag is "tr" | "table" { @previous = :other }
}

// Moves the line breaks before a cell that has just ended, and says what kind of cell it was.
fn join(edit out: Text, previous: Previous, cell: Cell, new_line: Str) -> Previous {
  (first, last) = cell.shown else return if previous is :value(_) { previous } else { :other }
  text = out[first..last].replace(new_line, "\n")
  leading = fields.leading_label(text)
  if leading is some((kind, rest)) and unicode.trim(rest) == ":" {
    label = text.replace("\n", " ")
    out.replace_range(first, last, label)
    out.insert(cell.start, new_line)
    return :label(kind, first + new_line.size + label.size)
  }

  match previous {
    :label(kind, end) if leading is none => {
      out.replace_range(end, first, " ")
      :value(kind)
    }
    :value(:quantity) if may_end_a_quantity(text.cut('\n').0) => previous
    :label(_, _) | :value(_) => {
      out.insert(cell.start, new_line)
      :other
    }
    :other => :other
  }
}

// A cell such as "deg", "+0900" or "04:00 UT" stays on the line of the value before it, which would
// be another place or time without it.
fn may_end_a_quantity(text: Str) -> Bool {
  words = unicode.words(text)
  words.count(word => not word.bytes.any(byte => byte.is_digit())) <= 1
    and not words.any(word => word.ends_with(":"))
}
