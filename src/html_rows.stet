// Collects the text of an HTML page, and puts a label's cell and its value on one line. A cell is
// held back until it ends, since its text decides what stands between it and the cell before.
import unicode
import ./fields { ValueKind }

// The text so far is that of the first three fields, in order.
pub type Page {
  settled: Text = "",
  pending: Text = "",  // the spaces and line breaks since then, outside any open cell
  cell: Cell? = none,
  previous: Role = :other,  // of the row's last cell that had text
  is_parted: Bool = false,  // whether a block's edge has come since that text
}

pub fn Page.new() -> Page { Page {} }

data Cell {
  before: Margin = Margin {},
  text: Text = "",
  after: Margin = Margin {},
  is_divided: Bool = false,  // whether a block starts or ends inside the text
  holds_table: Bool = false,
}

// The spaces and line breaks on one side of a cell's text. A block is a p or a div.
data Margin { text: Text = "", has_block_break: Bool = false, has_other_break: Bool = false }

// Whether a margin is just the edge of one block that holds all the cell's text. Such a margin
// isn't written, so that the cell runs on as a bare one does, unless `place_cell` asks for a new
// line.
fn Cell.is_block_edge(self, margin: Margin) -> Bool {
  not @is_divided and margin.has_block_break and not margin.has_other_break
}

// An empty cell is all margin.
fn Cell.open_margin(self) -> edit Margin {
  if @text.is_empty() { @before } else { @after }
}

// `text` is on one line.
pub fn Page.write(edit self, text: Str) {
  is_blank = unicode.trim(text).is_empty()
  if edit @cell is some(cell) {
    if is_blank { cell.open_margin().text.add(text) } else { cell.add_text(text) }
  } else if is_blank {
    @pending.add(text)
  } else {
    @settle(text)
    @previous = :other
  }
}

fn Cell.add_text(edit self, text: Str) {
  inside = replace(edit @after, Margin {})
  if inside.has_block_break { @is_divided = true }
  @text.add(inside.text)
  @text.add(text)
}

fn Page.settle(edit self, text: Str) {
  @settled.add(@pending)
  @settled.add(text)
  @pending.clear()
}

// `added` is empty if the line has been broken already.
pub fn Page.break_line(edit self, tag: Str, added: Str) {
  if edit @cell is some(cell) {
    edit margin = cell.open_margin()
    margin.text.add(added)
    if tag is "p" | "div" { margin.has_block_break = true } else { margin.has_other_break = true }
  } else {
    @pending.add(added)
  }
}

pub fn Page.ends_with(self, suffix: Str) -> Bool {
  cell = @cell else return ends_with_across([@settled, @pending], suffix)
  ends_with_across([@settled, @pending, cell.before.text, cell.text, cell.after.text], suffix)
}

fn ends_with_across(pieces: [Str], suffix: Str) -> Bool {
  var rest = suffix
  for piece in reverse pieces {
    if piece.size >= rest.size { return piece.ends_with(rest) }
    rest = rest.strip_suffix(piece) else return false
  }

  false
}

// `new_line` is a line break, with the > marks of the quotation that the table is in.
pub fn Page.start_tag(edit self, tag: Str, new_line: Str) {
  // A cell that begins with a table has that table's first cell as its first line.
  if edit @cell is some(cell) and cell.text.is_empty() and (cell.holds_table or tag == "table") {
    cell.holds_table = true
    return
  }

  @end_tag(tag, new_line)
  if tag is "td" | "th" { @cell = Cell {} }
}

pub fn Page.end_tag(edit self, tag: Str, new_line: Str) {
  if tag is not "td" | "th" | "tr" | "table" { return }
  if @cell.take() is some(cell) { @add_cell(cell, new_line) }
  if tag is "tr" | "table" {
    @previous = :other
    @is_parted = false
  }
}

pub fn Page.finish(take self, new_line: Str) -> Text {
  @end_tag("table", new_line)  // The last one may have been left open.
  @settle("")
  @settled
}

fn Page.add_cell(edit self, cell: Cell, new_line: Str) {
  begins_block = cell.is_block_edge(cell.before)
  before = if begins_block { " " } else { cell.before.text[..] }
  if begins_block { @is_parted = true }
  if cell.text.is_empty() {
    @pending.add(before)
    if @previous is :label(_) { @previous = :other }
    return
  }

  lines = cell.text.replace(new_line, "\n")
  (joint, role) = place_cell(lines, @previous, @is_parted)
  match joint {
    :one_space => @pending = " "
    :as_written => @pending.add(before)
    :own_line => {
      if not @ends_with(new_line) { @pending.add(new_line) }
      @pending.add(before)
    }
  }

  if role is :label(_) { @settle(lines.replace("\n", " ")) } else { @settle(cell.text) }
  @previous = role
  @is_parted = cell.is_block_edge(cell.after)
  if not @is_parted { @pending.add(cell.after.text) }
}

// What a cell is to the next one.
type Role =
  | label(ValueKind)  // It has only a label and its colon.
  | value(ValueKind)  // It follows a label's cell, or has the rest of a quantity that does.
  | word_line         // It ends with a line such as "Target: A", which more words would change.
  | other

// What stands between a cell's text and the text before it.
type Joint = one_space | as_written | own_line

fn place_cell(text: Str, previous: Role, is_parted: Bool) -> (Joint, Role) {
  leading = fields.leading_label(text)
  if leading is some((kind, rest)) and unicode.trim(rest) == ":" {
    return (:own_line, :label(kind))
  }

  if previous is :label(kind) and leading is none { return (:one_space, :value(kind)) }

  // A label is only read at the start of a line, and a block's edge shows it there.
  first_line = text.cut('\n').0
  shows_label = is_parted and (leading is not none or has_any_label(first_line))
  if previous is :value(:quantity) and may_end_a_quantity(first_line) and not shows_label {
    return (:as_written, previous)
  }

  needs_own_line = match previous {
    :label(_) | :value(_) => true
    :word_line => is_parted
    :other => shows_label
  }

  last_line = text.cut_last('\n').1 else text
  role: Role = if fields.leading_label(last_line) is some((:word, _)) { :word_line } else { :other }
  (if needs_own_line { :own_line } else { :as_written }, role)
}

// A cell such as "deg", "+0900" or "04:00 UT" stays on the line of the value before it, which would
// be another place or time without it.
fn may_end_a_quantity(text: Str) -> Bool {
  words = unicode.words(text)
  words.count(word => not word.bytes.any(byte => byte.is_digit())) <= 1
    and not words.any(word => word.ends_with(":"))
}

// As "Peak mag: 18" has, though that label isn't a known one.
fn has_any_label(line: Str) -> Bool {
  words = unicode.words(line)
  words.first() != ":" and words.any(word => word.ends_with(":") or word == "=")
}
