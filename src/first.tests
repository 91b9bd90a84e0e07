// Runs scripts whose searches have `first`, and expects exactly what they print.
import ./helpers { output_of, settled, without_ticks }

test "a page that the origin can fill by itself is complete at once" {
  expect output_of([settled("a b c"), "range * * first 1", "range b * first 1 from b"]) == """
    range * * first 1 from a: complete after 0 ticks
      match a
    range b * first 1 from b: complete after 0 ticks
      match b
    """
}

test "a crash beyond the page isn't waited for or listed" {
  expect output_of([settled("a b c"), "crash c", "range * * first 2"]) == """
    range * * first 2 from a: complete after 2 ticks
      match a
      match b
    """
}

test "a range with fewer peers than the count is complete once it's all been searched" {
  expect output_of([settled("a b"), "range * * first 1000000000", "range c d first 1"]) == """
    range * * first 1000000000 from a: complete after 2 ticks
      match a
      match b
    range c d first 1 from a: complete after 2 ticks
    """
}

test "a search that finds too few lists what it couldn't cover" {
  expect output_of([settled("a b c"), "crash c", "range * * first 3 within 100"]) == """
    range * * first 3 from a: incomplete after 100 ticks
      match a
      match b
      unsearched [c, *)
    """
}

test "a page that's lost is complete on its second try" {
  search = "range * * first 2 within 500 &"
  expect output_of([settled("a b c"), "crash c", "loss 100", search, "wait 10", "loss 0"]) == """
    range * * first 2 from a: complete after 52 ticks
      match a
      match b
    """
}

test "a crash of the origin ends a search that has from, and moves the other with its count" {
  script = [
    settled("a b c"),
    "loss 100",
    "range b * first 1 from a within 100 &",
    "range b * first 1 within 100 &",
    "wait 10",
    "crash a",
  ]

  expect output_of(script) == """
    range b * first 1 from a: origin crashed after 10 ticks
      unsearched [b, *)
    range b * first 1 from b: complete after 10 ticks
      match b
    """
}

test "a peer may be called first" {
  expect output_of([settled("first from"), "range first from first 2 from first within 9"]) == """
    range first from first 2 from first: complete after 2 ticks
      match first
      match from
    """
}

test "the heading has the count in plain digits, however it was written" {
  expect output_of([settled("a"), "range b c first {each("1000", "001000", "+1000")}"])
    == "range b c first 1000 from a: complete after 0 ticks"
}

test "the origin's own match comes soonest, but doesn't stand in for a lower one" {
  expect output_of([settled("a b"), "range * * first 1 from b"]) == """
    range * * first 1 from b: complete after 2 ticks
      match a
    """
}

test "a full page with a gap is incomplete until that's mended, and lists no later gap" {
  start = "{settled("a b c d")}\ncrash a d"
  expect output_of([start, "range * * first 2 within 100"]) == """
    range * * first 2 from b: incomplete after 100 ticks
      match b
      match c
      unsearched (*, b)
    """

  output = output_of([start, "range * * first 1 &", "range * * first 1 within 1000"])
  expect without_ticks(output) == [
    "range * * first 1 from b: incomplete",
    "  match b",
    "  unsearched (*, b)",
    "range * * first 1 from b: complete",
    "  match b",
  ]
}

test "a page that runs out lists no match beyond its count" {
  expect output_of([settled("a b c d"), "crash a d", "range * * first 1 within 60"]) == """
    range * * first 1 from b: incomplete after 60 ticks
      match b
      unsearched (*, b)
    """
}
