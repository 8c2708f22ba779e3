// Turns an HTML body into the plain text that a mail program would have sent beside it.
import html
import ./html_rows { Page }

pub fn convert(source: Str) -> Text {
  var page = Page.new(), open = Nesting {}, hidden = Hidden {}, raised = Marked {}

  // A superscript is held back until it or its line ends, to see whether it has a digit.
  var superscript = ""
  for token in html.tokenizer(source) {
    match token {
      :start(tag) => {
        if gap_at(tag.name) is not none { write_superscript(edit page, edit superscript, open) }

        page.start_tag(tag.name, open.new_line)
        open.count(tag.name, 1)
        style = (tag.get("style") else "").lower_ascii()
        hidden.start(tag.name, style)
        raised.start(tag.name, tag.name == "sup" or style.replace(" ", "").contains(":super"))
        separate(edit page, tag.name, open)
      }
      :end(name) => {
        raised.end(name)
        if gap_at(name) is not none or not raised.is_open() {
          write_superscript(edit page, edit superscript, open)
        }

        page.end_tag(name, open.new_line)
        open.count(name, -1)
        hidden.end(name)
        separate(edit page, name, open)
      }
      :text(_) if hidden.is_open() => {}
      :text(text) if raised.is_open() => superscript.add(text)
      :text(text) => write(edit page, text, open)
      :comment(_) => {}
    }
  }

  write_superscript(edit page, edit superscript, open)
  page.finish(open.new_line)
}

fn write(edit page: Page, text: Str, open: Nesting) {
  if open.preformatted > 0 {
    for index, line in text.split('\n').list() {
      if index > 0 { page.break_line("pre", open.new_line) }
      page.write(line)
    }
  } else {
    shown = if page.ends_with(open.new_line) { text.trim_start() } else { text }
    page.write(shown.replace("\n", " "))
  }
}

// The ^ keeps a raised digit from becoming part of a number.
fn write_superscript(edit page: Page, edit held: Text, open: Nesting) {
  has_digit = held.bytes.any(byte => byte.is_digit())
  write(edit page, if has_digit { "^{held}" } else { held }, open)
  held.clear()
}

// Deeper quotations are all marked alike. Otherwise a small mail of nested tags could fill memory.
const max_quote_marks = 100

// How many elements of each kind are open, and a line break with a > for each quotation.
data Nesting { quotes: Int = 0, preformatted: Int = 0, new_line: Text = "\n" }

// An end tag that has no start is ignored, as it is by a browser.
fn Nesting.count(edit self, tag: Str, change: Int) {
  match tag {
    "blockquote" => {
      @quotes = max(@quotes + change, 0)
      @new_line = "\n" + ">".repeat(min(@quotes, max_quote_marks))
    }
    "pre" => @preformatted = max(@preformatted + change, 0)
    else => {}
  }
}

// The open elements whose text isn't read, since it isn't shown or is struck out. If its end tag
// is missing, one that hides by its tag goes on, but a styled one ends with its parent.
data Hidden { by_tag: Int = 0, by_style: Marked = Marked {} }

fn Hidden.is_open(self) -> Bool { @by_tag > 0 or @by_style.is_open() }

fn Hidden.start(edit self, tag: Str, style: Str) {
  if hides_text(tag) { @by_tag += 1 }
  @by_style.start(tag, style.contains("line-through"))
}

fn Hidden.end(edit self, tag: Str) {
  if hides_text(tag) and @by_tag > 0 { @by_tag -= 1 }
  @by_style.end(tag)
}

fn hides_text(tag: Str) -> Bool { tag is "style" | "script" | "title" | "s" | "strike" | "del" }

// An open element that marks its text in some way, followed by those that are open inside it.
data Marked { elements: List<Text> = [] }

fn Marked.is_open(self) -> Bool { not @elements.is_empty() }

fn Marked.start(edit self, tag: Str, marks: Bool) {
  if tag is "br" | "hr" | "img" | "input" | "wbr" { return }  // These hold nothing.

  if @is_ended_by(tag) { @elements.clear() }
  if marks or @is_open() { @elements.push(tag) }
}

// Some elements need no end tag. The next of their kind ends them, unless it's in an inner list or
// table.
fn Marked.is_ended_by(self, next: Str) -> Bool {
  [outer, ..] = @elements else return false
  is_inner = @elements[1..].last() is some("ul" | "ol" | "dl" | "table" | "thead" | "tbody" | "tr")
  outer == next and next is "p" | "li" | "dt" | "dd" | "tr" | "td" | "th" and not is_inner
}

// An end tag that matches none of them belongs to an element around them all.
fn Marked.end(edit self, name: Str) {
  @elements.truncate(@elements.find_last_where(element => element == name) else 0)
}

// What a tag puts between the texts on either side of it. Blank lines divide paragraphs, so there's
// none between two divs or two rows.
type Gap = space | line_break | end_of_line | blank_line

fn gap_at(tag: Str) -> Gap? {
  match tag {
    "td" | "th" | "dd" => :space
    "br" => :line_break
    "div" | "tr" | "li" | "dt" | "address" | "article" | "aside" | "caption" | "center" | "details"
      | "figcaption" | "footer" | "form" | "header" | "legend" | "main" | "nav" | "section"
      | "summary" => :end_of_line
    "p" | "pre" | "blockquote" | "hr" | "table" | "ul" | "ol" | "dl" | "menu" | "fieldset"
      | "figure" | "h1" | "h2" | "h3" | "h4" | "h5" | "h6" => :blank_line
    else => none
  }
}

fn separate(edit page: Page, tag: Str, open: Nesting) {
  gap = gap_at(tag) else return
  new_line = open.new_line
  starts_line = page.ends_with(new_line)
  match gap {
    :space => if not starts_line { page.write(" ") }
    :line_break => page.break_line(tag, new_line)
    :end_of_line => page.break_line(tag, if starts_line { "" } else { new_line })
    :blank_line => {
      missing = if page.ends_with(new_line.repeat(2)) { 0 } else if starts_line { 1 } else { 2 }
      page.break_line(tag, new_line.repeat(missing))
    }
  }
}
