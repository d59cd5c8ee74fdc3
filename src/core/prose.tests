expect spans("Siehe [[oel]].") == [:words("Siehe "), :reference("oel"), :words(".")]
expect references("[[b]][[a]] [1] [[b]]") == ["b", "a", "b"]

test "a malformed reference, a blank or a control character is refused" {
  text = each("", " ", "a\nb", "[[", "[[a", "[[a]", "[a]]", "[[]]", "[[A]]", "[[a b]]", "[[[a]]]")
  expect not is_prose(text)
}

test "references may move, but each has to stay" {
  expect have_same_references("[[a]] vor [[b]]", "after [[b]], [[a]]")
  expect not have_same_references(
    "[[a]] und [[b]]",
    each("[[a]]", "[[a]] [[c]]", "[[a]][[a]][[b]]"),
  )
}

type Piece = open | close | bracket | letter | umlaut

test "parsing loses no character" (pieces: List<Piece>) {
  text = pieces
    .map(piece => match piece {
      :open => "[["
      :close => "]]"
      :bracket => "]"
      :letter => "a"
      :umlaut => "ö"
    })
    .join("")

  var written = ""
  for span in parse(text) else return {
    match span {
      :words(words) => written.add(words)
      :reference(label) => written.add("[[{label}]]")
    }
  }

  expect written == text
}
