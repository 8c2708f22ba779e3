expect split("a\n> b\n> > c\n>> d\ne\n>f") == Layers { own: "a\ne\n", quoted: ["c\nd\n", "b\nf\n"] }
expect split("") == Layers { own: "", quoted: [] }

test "a copied header begins an older layer" {
  expect split("a\nFrom: Ann\nSent: today\nb\nFrom: Bo\nDate: today\nc")
    == Layers { own: "a\n", quoted: ["From: Bo\nDate: today\nc\n", "From: Ann\nSent: today\nb\n"] }
}

expect split("> From: Ann\n> To: Bo\na").own == "a\n"
expect split("Target: A\nFrom: the Swift team\nRA: 1h").quoted == []
