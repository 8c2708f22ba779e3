// Puts a label's cell and its value on one line, as an HTML table is turned into text.
import unicode
import ./fields { ValueKind }

// The row that's being written. Its positions are in the text so far, which each method is given.
// `has_lost_break` is whether a p's or a div's line break has gone since the previous cell's text.
pub type Row { cell: Cell?, previous: Previous, has_lost_break: Bool }

pub fn Row.new() -> Row { Row { cell: none, previous: :other, has_lost_break: false } }

data Cell {
  start: Size,
  shown: (Size, Size)? = none,  // where the text that isn't blank starts and ends
  holds_table: Bool = false,
  before: Breaks = Breaks {},  // that text
  after: Breaks = Breaks {},
  is_divided: Bool = false,  // whether a p or a div starts or ends inside that text
}

// What has broken the line in a stretch with no text. A block is a p or a div.
data Breaks { by_block: Bool = false, by_other: Bool = false }

fn Breaks.are_only_by_blocks(self) -> Bool { @by_block and not @by_other }

// What the cell before this one was. `labeled_word` ends with a line such as "Target: A".
type Previous = label(ValueKind, end: Size) | value(ValueKind) | labeled_word | other

// `text` is on one line.
pub fn Row.write(edit self, edit out: Text, text: Str) {
  start = out.size
  out.add(text)
  if unicode.trim(text).is_empty() { return }
  if edit @cell is some(cell) {
    cell.shown = (cell.shown?.0 else start, out.size)
    if cell.after.by_block { cell.is_divided = true }
    cell.after = Breaks {}
  } else {
    @previous = :other
  }
}

// `added` is empty if the line has been broken already.
pub fn Row.break_line(edit self, edit out: Text, tag: Str, added: Str) {
  out.add(added)
  edit cell = @cell else return
  edit breaks = if cell.shown is none { cell.before } else { cell.after }
  if tag is "p" | "div" { breaks.by_block = true } else { breaks.by_other = true }
}

// `new_line` is a line break, with the > marks of the quotation that the table is in.
pub fn Row.start_tag(edit self, edit out: Text, tag: Str, new_line: Str) {
  // A cell that begins with a table has that table's first cell as its first line.
  if edit @cell is some(cell) and cell.shown is none and (cell.holds_table or tag == "table") {
    cell.holds_table = true
    return
  }

  @end_tag(edit out, tag, new_line)
  if tag is "td" | "th" { @cell = Cell { start: out.size } }
}

pub fn Row.end_tag(edit self, edit out: Text, tag: Str, new_line: Str) {
  if tag is not "td" | "th" | "tr" | "table" { return }
  if @cell.take() is some(cell) { @end_cell(edit out, cell, new_line) }
  if tag is "tr" | "table" { self = Row.new() }
}

// If the cell's text is all in one p or div, this first takes out that block's line breaks.
fn Row.end_cell(edit self, edit out: Text, cell: Cell, new_line: Str) {
  (first, last) = cell.shown else (out.size, out.size)
  var shown = cell.shown
  loses_after = not cell.is_divided and cell.after.are_only_by_blocks()
  if loses_after { out.truncate(last) }
  if not cell.is_divided and cell.before.are_only_by_blocks() {
    out.replace_range(cell.start, first, " ")
    shown = shown.map(_ => (cell.start + 1, cell.start + 1 + last - first))
    @has_lost_break = true
  }

  @previous = @join(edit out, Cell { ..cell, shown }, new_line)
  if shown is not none { @has_lost_break = loses_after }
}

// Moves the line breaks before a cell that has just ended, and says what kind of cell it was.
fn Row.join(self, edit out: Text, cell: Cell, new_line: Str) -> Previous {
  (first, last) = cell.shown else return if @previous is :label(_, _) { :other } else { @previous }
  text = out[first..last].replace(new_line, "\n")
  leading = fields.leading_label(text)
  own_line = if out[..cell.start].ends_with(new_line) { "" } else { new_line }
  if leading is some((kind, rest)) and unicode.trim(rest) == ":" {
    label = text.replace("\n", " ")
    out.replace_range(first, last, label)
    out.insert(cell.start, own_line)
    return :label(kind, first + own_line.size + label.size)
  }

  // A block's line break comes back where a label would be hidden without it, or a word changed.
  first_line = text.cut('\n').0
  keeps_break = @has_lost_break
    and (leading is not none or has_any_label(first_line) or @previous is :labeled_word)
  match @previous {
    :label(kind, end) if leading is none => {
      out.replace_range(end, first, " ")
      return :value(kind)
    }
    :value(:quantity) if may_end_a_quantity(first_line) and not keeps_break => return @previous
    :label(_, _) | :value(_) => out.insert(cell.start, own_line)
    :labeled_word | :other => if keeps_break { out.insert(cell.start, own_line) }
  }

  last_line = text.cut_last('\n').1 else text
  if fields.leading_label(last_line) is some((:word, _)) { :labeled_word } else { :other }
}

// A cell such as "deg", "+0900" or "04:00 UT" stays on the line of the value before it, which would
// be another place or time without it.
fn may_end_a_quantity(text: Str) -> Bool {
  words = unicode.words(text)
  words.count(word => not word.bytes.any(byte => byte.is_digit())) <= 1
    and not words.any(word => word.ends_with(":"))
}

// As "Peak mag: 18" has, though that label isn't a known one.
fn has_any_label(line: Str) -> Bool {
  words = unicode.words(line)
  words.first() != ":" and words.any(word => word.ends_with(":") or word == "=")
}
