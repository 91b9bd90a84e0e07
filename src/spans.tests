test "a range includes both of its ends" {
  range = Span.inclusive("b", "d")
  expect ["a", "b", "bz", "d", "da"].map(name => range.has(name))
    == [false, true, true, true, false]
}

test "spans that only touch have nothing in common" {
  low = Span.everything().part_below(:before("m"))
  high = Span.everything().part_above(:before("m"))
  expect low.overlap(high).is_empty()
  expect high.overlap(Span.inclusive(none, "m")) == Span.only("m")
  expect not Span.only("m").is_empty()
}

test "the notation says which ends are included" {
  expect Span.everything().notation() == "(*, *)"
  expect Span.inclusive("a", "c").notation() == "[a, c]"
  expect Span { from: :after("a"), to: :before("c") }.notation() == "(a, c)"
}
