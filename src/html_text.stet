// Turns an HTML body into the plain text that a mail program would have sent beside it.
import html
import ./html_rows { Row }

pub fn convert(source: Str) -> Text {
  var out = "", open = Nesting {}, struck = Struck {}, row = Row.new()
  for token in html.tokenizer(source) {
    match token {
      :start(tag) => {
        row.start_tag(edit out, tag.name, open.new_line())
        open.count(tag.name, 1)
        struck.start(tag)
        separate(edit out, tag.name, open)
      }
      :end(name) => {
        row.end_tag(edit out, name, open.new_line())
        open.count(name, -1)
        struck.end(name)
        separate(edit out, name, open)
      }
      :text(_) if open.hidden > 0 or not struck.elements.is_empty() => {}
      :text(text) if open.preformatted > 0 => for index, line in text.split('\n').list() {
        if index > 0 { out.add(open.new_line()) }
        row.write(edit out, line)
      }
      :text(text) => {
        shown = if out.ends_with("\n") { text.trim_start() } else { text }
        row.write(edit out, shown.replace("\n", " "))
      }
      :comment(_) => {}
    }
  }

  row.end_tag(edit out, "table", open.new_line())  // The last one may have been left open.
  out
}

// How many elements of each kind are open.
data Nesting { quotes: Int = 0, preformatted: Int = 0, hidden: Int = 0 }

// An end tag that has no start is ignored, as it is by a browser.
fn Nesting.count(edit self, tag: Str, change: Int) {
  match tag {
    "blockquote" => @quotes = max(@quotes + change, 0)
    "pre" => @preformatted = max(@preformatted + change, 0)

    // What's struck out has been withdrawn.
    "style" | "script" | "title" | "s" | "strike" | "del" => @hidden = max(@hidden + change, 0)
    else => {}
  }
}

// An open element whose style strikes it out, followed by those that are open inside it.
data Struck { elements: List<Text> = [] }

fn Struck.start(edit self, tag: html.Tag) {
  if tag.name is "br" | "hr" | "img" | "input" | "wbr" { return }  // These hold nothing.

  if @is_ended_by(tag.name) { @elements.clear() }

  style = (tag.get("style") else "").lower_ascii()
  if style.contains("line-through") or not @elements.is_empty() { @elements.push(tag.name) }
}

// Some elements need no end tag. The next of their kind ends them, unless it's in an inner list or
// table.
fn Struck.is_ended_by(self, next: Str) -> Bool {
  [outer, ..] = @elements else return false
  is_inner = @elements[1..].last() is some("ul" | "ol" | "dl" | "table" | "thead" | "tbody" | "tr")
  outer == next and next is "p" | "li" | "dt" | "dd" | "tr" | "td" | "th" and not is_inner
}

// An end tag that matches none of them belongs to an element around them all.
fn Struck.end(edit self, name: Str) {
  @elements.truncate(@elements.find_last_where(element => element == name) else 0)
}

// Deeper quotations are all marked alike. Otherwise a small mail of nested tags could fill memory.
const max_quote_marks = 100

fn Nesting.new_line(self) -> Text { "\n" + ">".repeat(min(@quotes, max_quote_marks)) }

fn separate(edit out: Text, tag: Str, open: Nesting) {
  match tag {
    "br" | "p" | "div" | "pre" | "blockquote" | "hr" | "table" | "tr" | "ul" | "ol" | "li" | "dl"
      | "dt" | "h1" | "h2" | "h3" | "h4" | "h5" | "h6" | "address" | "article" | "aside" | "caption"
      | "center" | "details" | "fieldset" | "figcaption" | "figure" | "footer" | "form" | "header"
      | "legend" | "main" | "menu" | "nav" | "section" | "summary" => out.add(open.new_line())
    "td" | "th" | "dd" => out.add(" ")
    else => {}
  }
}
