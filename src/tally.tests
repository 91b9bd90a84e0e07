import ./helpers { from_up_to, gaps }

test "what nobody reports on stays unsearched" {
  var tally = Tally.new(Span.inclusive("b", "y"))
  tally.record("m", from_up_to("m", "p"))
  tally.record("a", from_up_to("a", "c"))
  tally.record("c", from_up_to("c", "k"))
  expect tally.answer().matches == ["c", "m"]
  expect gaps(tally.answer()) == ["[k, m)", "[p, y]"]
}

test "a report that comes twice counts once" {
  var tally = Tally.new(Span.only("m"))
  for _ in 0..2 { tally.record("m", from_up_to("m", "p")) }
  expect tally.answer() == Answer { matches: ["m"], unsearched: [] }
}

type Digit = Int where 0 <= it <= 9

test "reports may overlap, be empty and come in any order" (reports: List<(Digit, Digit)>) {
  var tally = Tally.new(Span.inclusive("2", "7"))
  for (low, high) in reports { tally.record("{low}", from_up_to("{low}", "{high}")) }

  answer = tally.answer()
  for digit in 0..=9 {
    is_asked = 2 <= digit <= 7
    is_covered = reports.any(((low, high)) => low <= digit < high)
    is_peer = reports.any(((low, high)) => low == digit < high)
    expect answer.matches.has("{digit}") == (is_asked and is_peer)
    expect answer.unsearched.any(span => span.has("{digit}")) == (is_asked and not is_covered)
  }
}
