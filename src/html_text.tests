import server/scenarios
import ./command { lists, with_tool }
import ./mail { Mail, read, read_html }
import ./mailboxes { at_cd, expiring, posted, posted_as_html, sn_ab, sn_ab_entry }
import ./request

fn lines(source: Str) -> List<Text> {
  convert(source).lines().map(line => Text(line.trim())).filter(line => not line.is_empty())
}

expect lines("<p><b>Dec:</b>\n+22&deg;<br>RA: 5<sup>h</sup></p>") == ["Dec: +22°", "RA: 5h"]
expect lines("<tr><td>RA:<td>5h<tr><td>Dec:<td>1") == ["RA: 5h", "Dec: 1"]

expect lines("<style>a \{ position: fixed }</style>Dec: <del>12</del>13<!-- RA: 1h -->")
  == ["Dec: 13"]

expect lines("a<blockquote><pre>b\nc</pre></blockquote></blockquote>d")
  == ["a", ">", ">b", ">c", ">", ">", "d"]

test "nested quotations don't take quadratic memory" {
  source = "<blockquote>".repeat(30_000)
  expect convert(source).size < 10 * source.size
}

test "every way to strike text out hides it" {
  tag = each("s", "strike", "del")
  expect convert("Dec: <{tag}>+95</{tag}>+22") == "Dec: +22"
}

test "a digit that's struck out by a style isn't read" {
  expect convert(`Dec: +<span style="text-decoration: line-through">2</span>3`) == "Dec: +3"
}

test "a style strikes out all that's inside its element, and nothing else" {
  style =
    each("text-decoration:line-through", "color: red; TEXT-DECORATION-LINE: underline Line-Through")
  inside = each("old", "<b>old</b>old", "<span>old</span>old<br>old", "<i>old", "<img>old")
  page = each(
    "<span S>X</span>new",
    "<div S><div>X</div>X</div>new",
    "<span S><span S>X</span>X</span>new",
    "<table><tr S><td>X<td>X</tr><tr><td>new</table>",
    "<ul><li S>X</ul>new",
    "<ul><li S>X<li>new</ul>",
    "<ul><li S>X<ul><li>X</li><li>X</li></ul>X</li></ul>new",
    "<table><tr><td S><table><tr><td>X</td></tr></table>X</td><td>new</table>",
    "<p S>X<p>new",
    "<img S>new",
    `<span style="text-decoration: none">new</span>`,
  )
  expect lines(page.replace("X", inside).replace("S", "style='{style}'")) == ["new"]
}

test "the text after a centered line doesn't run into it" {
  expect lines("<center>Dec: +2</center>5") == ["Dec: +2", "5"]
}

test "every element that a browser shows as a block is on lines of its own" {
  blocks =
    "address article aside caption center details div dl dt fieldset figcaption figure footer "
      + "form h1 h2 h3 h4 h5 h6 header legend li main menu nav ol p pre section summary table tr ul"
  for tag in blocks.words() { expect lines("a<{tag}>b</{tag}>c") == ["a", "b", "c"] }
}

type Piece = Int where 0 <= it < 16

test "however a table's tags are mixed up, only line breaks and spaces move" (pieces: List<Piece>) {
  tags = "<table> </table> <tr> </tr> <td> </td> <p> <br> <pre> <blockquote> </blockquote>"
  all = tags.words().list() + ["RA:", "Target:", "é", "5°", "\n"]
  chosen = pieces.map(at => all[at])
  expect convert(chosen.join("")).replace(">", "").words().list().join("")
    == chosen.filter(piece => not piece.starts_with("<") and piece != "\n").join("")
}

test "a superscript gets a ^ just if it shows a digit" {
  (page, text) = each(
    ("5<sup>(1)</sup>2", "5^(1)2"),
    ("5<sup>a<b>1</b></sup>", "5^a1"),
    ("5<sup>h</sup>3<sup>m</sup>", "5h3m"),
    ("5<sup>h<s>1</s></sup>3", "5h3"),
    ("<b>5<sup>1</b>3", "5^13"),
    ("<pre>5<sup>1</sup></pre>", "5^1"),
    (`5<span style="vertical-align: baseline">1</span>`, "51"),
  )
  expect lines(page) == [text]
}

// Ways to raise the text X.
table Superscript | html: Str {
  plain           | "<sup>X</sup>"
  formatted       | "<SUP><b>X</b></SUP>"
  spaced          | "<sup> <!-- -->X</sup>"
  nested          | "<sup><sup></sup>X</sup>"
  unclosed        | "<sup>X"
  styled          | "<span style='font-size:70%; Vertical-Align: Super'><span>X</span></span>"
}

test "a raised digit anywhere in a coordinate or an expiry is refused, or changes nothing" {
  (line, value) = each(
    (0, "5h 3m"),
    (0, "83.6 deg"),
    (1, "+5° 3' 5\""),
    (1, "-2.5"),
    (2, "2027-01-08 04:00 UT"),
    (2, "8 Jan 2027 4:00 -0700"),
    (2, "1.5 hours"),
  )
  raised = each(Superscript.all).html.replace("X", each("0", "1", "(1)", "1h"))
  (start, gap, end) = each(("", " ", "<br>"), ("<tr><td><p>", "</p></td><td><p>", "</p></td></tr>"))
  labels = ["RA:", "Dec:", "Expires:"]
  var written: List<Text> = ["5h", "+2", "2027-01-09"]
  chars = value.char_list().map(char => "{char}")
  var requests = List<request.Request?>()
  for at in -1..=chars.size {
    written[line] = if at < 0 {
      value
    } else {
      "{chars[..at].join("")}{raised}{chars[at..].join("")}"
    }

    rows = List.filled_by(3, row => "{start}{labels[row]}{gap}{written[row]}{end}")
    page = "Target: A<table>{rows.join("")}</table>"
    mail = read(1, "Date: 7 Jan 2027 09:00 +0000\nContent-Type: text/html; charset=utf-8\n\n{page}")
    requests.push(request_in(mail))
  }

  expect requests[0] is not none and requests.all(each => each is none or each == requests[0])
}

fn request_in(mail: Mail) -> request.Request? {
  request.read(mail.drafts[0]) catch _ { return none }
}

test "a whole line that's set as a superscript is still read" {
  line = each("Equinox: B1950", "Expires: 2027-01-08 04:00")
  expect read_html("RA: 5h<br><sup>{line}</sup>") == read(1, "\nRA: 5h\n{line}")
}

test "a superscript with a digit gets a coordinate refused, and one without is read"
    with scenarios {
  pages = [
    sn_ab.replace("05:34:31.94", "05<sup>h</sup>34<sup>m</sup>31.94<sup>s</sup>"),
    sn_ab.replace("2027ab", "2027cd").replace("+22:00:52.2", "+05<sup>0</sup> 30' 52\""),
    sn_ab.replace("2027ab", "2027ef").replace("+22:00:52.2", "+5<sup>1</sup>"),
  ]
  mailbox = List.filled_by(3, at => posted_as_html(at + 1, pages[at].replace("\n", "<br>\n")))
  with_tool(() => {
    expect lists(mailbox.join("")) == """
      ACCEPTED (1)
      {sn_ab_entry}
        mail     1

      REFUSED (2)
      SN 2027cd
        reason   declination "+05^0 30' 52"" can't be read
        mail     2
      SN 2027ef
        reason   declination "+5^1" can't be read
        mail     3

      """
  })
}

test "struck-out text, a raised digit and a row of paragraphs each reach the report"
    with scenarios {
  struck = sn_ab
    .replace("RA: ", "RA: <del>06:00:00</del>")
    .replace("+", `<span style="text-decoration: line-through">-</span>`)
  raised = sn_ab
    .replace("2027ab", "2027ef")
    .replace("+22:00:52.2", `+5<span style="vertical-align: super">1</span>`)
  row = "<table><tr><td><p>Target: AT 2027cd</p></td><td><p>Status: retracted</p></td></tr></table>"
  mailbox = posted_as_html(1, struck.replace("\n", "<br>\n"))
    + posted_as_html(2, raised.replace("\n", "<br>\n"))
    + posted(3, expiring(at_cd, "2027-01-08 06:00"))
    + posted_as_html(4, row)
  with_tool(() => {
    expect lists(mailbox) == """
      ACCEPTED (1)
      {sn_ab_entry}
        mail     1

      REFUSED (1)
      SN 2027ef
        reason   declination "+5^1" can't be read
        mail     2

      SET ASIDE (1)
      AT 2027cd
        reason   withdrawn by mail 4
        mail     3, 4

      """
  })
}
