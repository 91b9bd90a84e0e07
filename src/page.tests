test "a page has no end until it's full, and then ends at its last name" {
  var page = Page.new(2)
  for _ in 0..2 { page.add("m") }
  expect page.end() == :end
  page.add("x")
  expect page.end() == :after("x")
  page.add("a")
  expect page.end() == :after("m")
}

type Few = Int where 1 <= it <= 12

test "a page has the lowest names, whatever order they come in" (count: Few, numbers: List<Few>) {
  names: List<Text> = numbers.map(number => "{number}")
  var page = Page.new(count)
  for name in names { page.add(name) }
  expect page.names == Set.of(names).keys().sorted().first_items(count)
}
