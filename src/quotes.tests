expect split("a\n> b\n> > c\n>> d\ne\n>f") == Layers { own: "a\ne\n", quoted: ["c\nd\n", "b\nf\n"] }
expect split("") == Layers { own: "", quoted: [] }

test "a copied header begins an older layer" {
  expect split("a\nFrom: Ann\nSent: today\nb\nFrom: b@x\nDate: today\nc")
    == Layers { own: "a\n", quoted: ["From: b@x\nDate: today\nc\n", "From: Ann\nSent: today\nb\n"] }
}

expect split("> From: Ann\n> To: Bo\na").own == "a\n"
expect split("Target: A\nFrom: the Swift team\nRA: 1h").quoted == []

test "a Subject line that's beyond a header doesn't make it a copied one" {
  between = each("", "RA: 1h", "From: Bo")
  expect split("From: ZTF\nDate: today\n{between}\nSubject: a flare").own.starts_with("From: ZTF")
}
