import server/scenarios
import ./command { lists, reasons, with_tool }
import ./mail { read, read_html, values }
import ./mailboxes { at_cd_entry, message, posted_as_html, sn_ab_entry }

// What a program puts around a cell's text.
table Filling  | start: Str                       | end: Str {
  bare         | ""                               | ""
  paragraph    | "\n<p class=x><b>"               | "</b><o:p></o:p></p>\n"
  unclosed     | "<p>"                            | ""
  divisions    | "<div><div>"                     | "</div></div>"
  padded       | "<p>&nbsp;</p><div><br>"         | "&nbsp;<br></div><p>&nbsp;</p>"
  preformatted | "<pre>\n"                        | "\n</pre>"
  corrected    | "<p><s>old</s></p><!-- a --><p>" | "</p>"
}

type Pair = Int where 0 <= it < 8
type AfterValue = nothing | second_line | remark_cell | other_pair

// A label's cell and its value's.
data Cells {
  pair: Pair,
  label: Filling,
  value: Filling,
  after: AfterValue,
  is_heading: Bool,
  has_inner_table: Bool,
  starts_row: Bool,
}

const pairs = [
  ("Target:", "SN 2027a"),
  ("R.A. (deg):", "83.6"),
  ("Dec :", "+22"),
  ("Coords:", "5h +2"),
  ("Position:", "6h -3"),
  ("Valid until:", "2027-01-08 04:00"),
  ("Equinox:", "B1950"),
  ("Epoch:", "1950"),
]

fn Cells.html(self, end_tag: Str) -> Text {
  (label, value) = pairs[@pair]
  var inside = "{@value.start}{value}{@value.end}"
  if @has_inner_table {
    inside = "<table><tbody><tr><td>{inside}</td></tr></tbody></table>"
  }

  tag = if @is_heading { "th" } else { "td" }
  after = match @after {
    :nothing => ""
    :second_line => "<div>5 images</div>"
    :remark_cell => "{end_tag}<td>5 images so far"
    :other_pair => "{end_tag}<td>Mag:{end_tag}<td>18"
  }

  "<{tag}>{@label.start}{label}{@label.end}{end_tag.replace("td", tag)}\n<td>{inside}{after}{end_tag}"
}

test "a table of labels and values says what plain lines do" (
  drawn: List<Cells>,
  has_end_tags: Bool,
  is_quoted: Bool,
  is_in_a_layout: Bool,
) {
  var page = "<table><tr>", plain = "\n"
  for cells in drawn {
    if cells.starts_row {
      page.add(if has_end_tags { "</tr>\n<tr>" } else { "<tr>" })
    }

    page.add(cells.html(if has_end_tags { "</td>" } else { "" }))
    plain.add("{if is_quoted { ">" } else { "" }}{pairs[cells.pair].0} {pairs[cells.pair].1}\n")
  }

  if has_end_tags { page.add("</tr></table>") }
  if is_in_a_layout { page = "<table><tr><td>Alert:</td><td>{page}" }
  if is_quoted { page = "<blockquote>{page}" }
  expect read_html(page) == read(1, plain)
}

test "a label takes nothing from beyond its row's next cell" {
  expect values(
    read_html(
      "<table><tr><td><p>Dec:</p>" + each(
        "</td></tr><tr><td>5",
        "<tr><td>5",
        "</table>5",
        "</table><table><tr><td>5",
        "<td><tr><td>5",
        "<td><p>&nbsp;</p></td><td><p>5</p><p>images</p>",
        "<td><s>4</s></table>5",
        "<td><table></table></td><td>5",
        "<p>5</p><td>",
      )
    )
  ) == []
}

test "a cell with anything but a label and its colon is joined to nothing" {
  first = each("Details:", "See RA:", "RA", "Note</p><p>RA:", "Expires (UT): </p><p>Notes:")
  expect values(read_html("<table><tr><td><p>{first}</p><td><p>Dec: +22</p>")) == ["+22"]
  expect values(read_html("<table><tr><td><p>RA (deg) = 83<p>Notes:<td><p>5")) == ["83 deg"]
}

test "a cell that begins with a label is never another's value" {
  expect values(read_html("<table><tr><td>Coords:<td><p>RA: 5h<p>Dec: +22")) == ["5h", "+22"]
  expect values(read_html("<table><tr><td>Priority:<td>Dec:<td>+22")) == ["+22"]
  expect values(read_html("<table><tr><td>Position:<td><table><tr><td>Dec:<td>+22")) == ["+22"]
}

expect values(read_html("<table><tr><td>RA<br>(deg):<td>83.6")) == ["83.6 deg"]

test "a name, a priority or an equinox ends with its cell" {
  for (label, value) in [("Target:", "A"), ("Priority:", "1"), ("Epoch:", "1950")] {
    expect read_html("<table><tr><td>{label}<td>{value}<td>x") == read(1, "\n{label} {value}")
  }
}

test "a coordinate or an expiry keeps the rest of itself from the cells after it" {
  (cells, whole) = each(
    ("RA:<td>20 30<td>deg", "20 30 deg"),
    ("RA:<td>05:31<td>B1950", "05:31 B1950"),
    ("RA:<td><td>5h", "5h"),
    ("Dec:<td><p>&nbsp;</p></td><td><p>5</p>", "5"),
    ("Dec:<td>+90<td>30<td>00", "+90 30 00"),
    ("Expires:<td>2027-01-08<td>04:00 UT", "2027-01-08 04:00 UT"),
    ("Expires:<td>8 Jan 2027 04:00<td>+0900", "8 Jan 2027 04:00 +0900"),
  )
  expect values(read_html("<table><tr><td>{cells}</table>")) == [whole]
}

// How a row begins, with a | between its cells.
table RowStart | cells: Str {
  label        | "RA:"
  begun        | "RA: 05h"
  expiry       | "Expires:|8 Jan 2027 13:00"
  name         | "Target:|A"
  parted_label | "Dec|:"
  two_lines    | "Note<br>Dec: +22"
}

table NextCell | html: Str {
  minutes      | "34m"
  zone         | "<b>+0900</b>"
  unit         | "deg"
  remark       | "5 images so far"
  two_lines    | "30<br>by eye"
  below        | "<br>30"
  above        | "30<br>"
  empty        | ""
  blank        | "&nbsp;"
}

// What a cell's text is in.
table Block | start: Str       | end: Str {
  bare      | ""               | ""
  paragraph | "\n<p class=x>"  | "<o:p></o:p></p>\n"
  unclosed  | "<p>"            | ""
  division  | "<div>"          | "</div>"
  nested    | "<div><p><span>" | "</span></p></div>"
}

test "a cell that holds one p or div runs on just as it would without it" (
  rows: List<(RowStart, [Block; 2], List<(NextCell, Block)>)>,
  has_end_tags: Bool,
  is_quoted: Bool,
) {
  start = if is_quoted { "<blockquote><table>" } else { "<table>" }
  end_tag = if has_end_tags { "</td>\n" } else { "" }
  var page = Text(start), bare = Text(start)
  for (first, blocks, rest) in rows {
    leading = first.cells.split('|').list()
    cells = List.filled_by(leading.size, at => (leading[at], blocks[at]))
      + rest.map(((cell, block)) => (cell.html, block))
    page.add("<tr>")
    bare.add("<tr>")
    for (html, block) in cells {
      page.add("<td>{block.start}{html}{block.end}{end_tag}")
      bare.add("<td>{html}{end_tag}")
    }
  }

  expect read_html(page) == read_html(bare)
}

test "a cell of several paragraphs doesn't run on" {
  expect values(read_html("<table><tr><td>Dec:<td><p>+22<td><p>5<p>images")) == ["+22"]
  expect values(read_html("<table><tr><td><p>Note<p>Dec: +22</p><td>5")) == ["+22"]
}

test "nor does a paragraph that has a label, or that follows a name, a priority or an equinox" {
  (first, second) = each(
    ("RA: 5h", "Dec: +22"),
    ("RA: 5h", "Dec=+22"),
    ("RA: 5h", "Peak mag: 18"),
    ("Target: A", "Status: retracted"),
    ("Target: A", "a flare star"),
    ("Priority: 1", "2"),
    ("Epoch: B1950", "FK4"),
  )
  row = each(
    "<td><p>{first}</p><td><p>{second}</p>",
    "<td><p>{first}</p><td>{second}",
    "<td>{first}<td><div>{second}</div>",
    "<td>{first}<td><p>&nbsp;</p><td>{second}",
  )
  expect read_html("<table><tr>{row}") == read(1, "\n{first}\n{second}")
}

test "the rows of a table of labels and values are one paragraph" {
  block = each(Block.all)
  rows = ["Status:|withdrawn", "Target:|B"].map(row => {
    "<tr>\n<td>{block.start}{row.replace("|", "{block.end}</td><td>{block.start}")}{block.end}</tr>"
  })

  expect read_html("<p>Target: A</p><table>{rows.join("")}</table>")
    == read(1, "\nTarget: A\n\nStatus: withdrawn\nTarget: B")
}

test "a request in an HTML table is found, with paragraphs in its cells" with scenarios {
  outlook = """
    <table>
    <tr>
    <td><p class="MsoNormal"><b>Target:</b></p></td>
    <td><p>SN 2027ab</p></td>
    </tr>
    <tr>
    <td><p class="MsoNormal"><b>RA:</b></p></td>
    <td><p>05:34:31.94</p></td>
    </tr>
    <tr>
    <td><p class="MsoNormal"><b>Dec:</b></p></td>
    <td><p>+22:00:52.2</p><p>5 images so far</p></td>
    </tr>
    <tr>
    <td><p class="MsoNormal"><b>Expires:</b></p></td>
    <td><p>2027-01-09 12:00 UT</p></td>
    </tr>
    </table>
    """
  mixed = """
    <table>
    <tr><td><div>Target:</div></td><td><div>AT 2027cd</div></td></tr>
    <tr><td><p>RA: 08:00:00</p></td><td><p>Dec: +10:00:00</p></td></tr>
    <tr><td>Expires:</td><td>2027-01-09 12:00 UT</td></tr>
    </table>
    """
  mailbox = [outlook, mixed].map(page => message(page, "Content-Type: text/html\n")).join("")
  with_tool(() => {
    expect lists(mailbox) == """
      ACCEPTED (2)
      {sn_ab_entry}
        mail     1
      {at_cd_entry}
        mail     2

      REFUSED (0)

      """
  })
}

test "a status in an HTML table is found" with scenarios {
  page = "<table><tr><td><p>Status:</p><td><p>Withdrawn</p><td>Target:<td>A</table>"
  with_tool(() => {
    expect reasons(message(page, "Content-Type: text/html\n")) == ["withdrawn by mail 1"]
  })
}

test "a coordinate and an expiry run on over cells that each hold a paragraph" with scenarios {
  page = """
    <table>
    <tr><td><p>Target:</p></td><td><p>SN 2027ab</p></td></tr>
    <tr><td><p>RA:</p></td><td><p>05h</p></td><td><p>34m</p></td><td><p>31.94s</p></td></tr>
    <tr><td><p>Dec:</p></td><td><p>+22:00:52.2</p></td></tr>
    <tr><td><p>Expires:</p></td><td><p>8 Jan 2027 13:00</p></td><td><p>+0900</p></td></tr>
    </table>
    """
  with_tool(() => {
    expect lists(posted_as_html(1, page)) == """
      ACCEPTED (1)
      SN 2027ab  05:34:31.94 +22:00:52.2
        best     2027-01-08 03:59, airmass 1.12, 153.8° from a 0% moon (needs 10.0°)
        usable   2027-01-08 02:00 to 2027-01-08 03:59
        expires  2027-01-08 04:00
        mail     1

      REFUSED (0)

      """
  })
}
