fn lines(source: Str) -> List<Text> {
  convert(source).lines().map(line => Text(line.trim())).filter(line => not line.is_empty())
}

expect lines("<p><b>Dec:</b>\n+22&deg;<br>RA: 5<sup>h</sup></p>") == ["Dec: +22°", "RA: 5h"]
expect lines("<tr><td>RA:<td>5h<tr><td>Dec:<td>1") == ["RA: 5h", "Dec: 1"]

expect lines("<style>a \{ position: fixed }</style>Dec: <del>12</del>13<!-- RA: 1h -->")
  == ["Dec: 13"]

expect lines("a<blockquote><pre>b\nc</pre></blockquote></blockquote>d")
  == ["a", ">", ">b", ">c", ">", ">", "d"]

test "nested quotations don't take quadratic memory" {
  source = "<blockquote>".repeat(30_000)
  expect convert(source).size < 10 * source.size
}

test "every way to strike text out hides it" {
  tag = each("s", "strike", "del")
  expect convert("Dec: <{tag}>+95</{tag}>+22") == "Dec: +22"
}

test "a digit that's struck out by a style isn't read" {
  expect convert(`Dec: +<span style="text-decoration: line-through">2</span>3`) == "Dec: +3"
}

test "a style strikes out all that's inside its element, and nothing else" {
  style =
    each("text-decoration:line-through", "color: red; TEXT-DECORATION-LINE: underline Line-Through")
  inside = each("old", "<b>old</b>old", "<span>old</span>old<br>old", "<i>old", "<img>old")
  page = each(
    "<span S>X</span>new",
    "<div S><div>X</div>X</div>new",
    "<span S><span S>X</span>X</span>new",
    "<table><tr S><td>X<td>X</tr><tr><td>new</table>",
    "<ul><li S>X</ul>new",
    "<ul><li S>X<li>new</ul>",
    "<ul><li S>X<ul><li>X</li><li>X</li></ul>X</li></ul>new",
    "<table><tr><td S><table><tr><td>X</td></tr></table>X</td><td>new</table>",
    "<p S>X<p>new",
    "<img S>new",
    `<span style="text-decoration: none">new</span>`,
  )
  expect lines(page.replace("X", inside).replace("S", "style='{style}'")) == ["new"]
}

test "the text after a centered line doesn't run into it" {
  expect lines("<center>Dec: +2</center>5") == ["Dec: +2", "5"]
}

test "every element that a browser shows as a block is on lines of its own" {
  blocks =
    "address article aside caption center details div dl dt fieldset figcaption figure footer "
      + "form h1 h2 h3 h4 h5 h6 header legend li main menu nav ol p pre section summary table tr ul"
  for tag in blocks.words() { expect lines("a<{tag}>b</{tag}>c") == ["a", "b", "c"] }
}

type Piece = Int where 0 <= it < 16

test "however a table's tags are mixed up, only line breaks and spaces move" (pieces: List<Piece>) {
  tags = "<table> </table> <tr> </tr> <td> </td> <p> <br> <pre> <blockquote> </blockquote>"
  all = tags.words().list() + ["RA:", "Target:", "é", "5°", "\n"]
  chosen = pieces.map(at => all[at])
  expect convert(chosen.join("")).replace(">", "").words().list().join("")
    == chosen.filter(piece => not piece.starts_with("<") and piece != "\n").join("")
}

test "a superscript gets a ^ just if it shows a digit" {
  (page, text) = each(
    ("5<sup>(1)</sup>2", "5^(1)2"),
    ("5<sup>a<b>1</b></sup>", "5^a1"),
    ("5<sup>h</sup>3<sup>m</sup>", "5h3m"),
    ("5<sup>h<s>1</s></sup>3", "5h3"),
    ("<b>5<sup>1</b>3", "5^13"),
    ("<pre>5<sup>1</sup></pre>", "5^1"),
    (`5<span style="vertical-align: baseline">1</span>`, "51"),
  )
  expect lines(page) == [text]
}
