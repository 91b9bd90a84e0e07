// Runs scripts whose searches have `within`, and expects exactly what they print.
import ./helpers { join_eight, output_of, settled, without_ticks }

test "a range search that's lost is complete on its second try" {
  expect output_of([settled("a b"), "loss 100", "range * * within 500 &", "wait 10", "loss 0"])
    == """
      range * * from a: complete after 52 ticks
        match a
        match b
      """
}

test "a nearest search that's lost twice is complete on its third try" {
  expect output_of([settled("a c"), "loss 100", "nearest b within 500 &", "wait 60", "loss 0"])
    == """
      nearest b from a: complete after 102 ticks
        below a
        above c
      """
}

test "a report that arrives on the deadline's tick counts" {
  search = "range from within from from"
  expect output_of([settled("from within"), "{search} within 2", "{search} within 1"]) == """
    range from within from from: complete after 2 ticks
      match from
      match within
    range from within from from: incomplete after 1 tick
      match from
      unsearched [within, within]
    """
}

test "asking again finds the peers that were behind a crashed one" {
  expect output_of([join_eight, "wait 400", "crash cat", "range b f within 300"]) == """
    range b f from ann: incomplete after 300 ticks
      match bob
      match dan
      match eve
      unsearched [cat, dan)
    """
}

test "a match stays after its peer crashes, and what's been searched isn't asked about again" {
  script = [settled("a b d"), "crash d", "range * * within 120 &", "wait 10", "crash b", "join aa"]
  expect output_of(script) == """
    range * * from a: incomplete after 120 ticks
      match a
      match b
      unsearched [d, *)
    """
}

test "a nearest search keeps a match that has crashed, until it finds a closer one" {
  start = "{settled("a c e")}\ncrash e\nnearest d within 120 &\nwait 10"
  expect output_of([start, "crash c"]) == """
    nearest d from a: incomplete after 120 ticks
      below c
      unsearched [e, *)
    """

  expect output_of([start, "join cc"]) == """
    nearest d from a: incomplete after 120 ticks
      below cc
      unsearched [e, *)
    """
}

test "a thousand ticks or more are printed in plain digits" {
  script = [settled("a b"), "loss 100", "range c d within 12345 &", "range e f within 1000"]
  expect output_of(script) == """
    range e f from a: incomplete after 1000 ticks
      unsearched [e, f]
    range c d from a: incomplete after 12345 ticks
      unsearched [c, d]
    """
}

test "searches that run out on the same tick are printed in the order that they began" {
  script = [
    settled("a b"),
    "loss 100",
    "range c d within 700 &",
    "wait 100",
    "range b b within 600 &",
    "range e f within 7 &",
  ]

  expect output_of(script) == """
    range e f from a: incomplete after 7 ticks
      unsearched [e, f]
    range c d from a: incomplete after 700 ticks
      unsearched [c, d]
    range b b from a: incomplete after 600 ticks
      unsearched [b, b]
    """
}

test "that order holds across origins, even if the later search's alarm was set first" {
  script = [
    settled("a b"),
    "loss 100",
    "range a a from b within 110 &",
    "wait 20",
    "range b b from a within 90 &",
  ]

  expect output_of(script) == """
    range a a from b: incomplete after 110 ticks
      unsearched [a, a]
    range b b from a: incomplete after 90 ticks
      unsearched [b, b]
    """
}

test "a peer that's cut off for long enough counts as failed, even in the middle of a search" {
  output = output_of([settled("a b c"), "isolate b", "range * * within 1000"])
  expect without_ticks(output) == ["range * * from a: complete", "  match a", "  match c"]
}

test "after a long cut, the entry's side is complete, and the other vouches only for itself" {
  script = [settled("a b"), "isolate b", "wait 1000", "range * *", "range * * from b within 10"]
  expect output_of(script) == """
    range * * from a: complete after 0 ticks
      match a
    range * * from b: incomplete after 10 ticks
      match b
      unsearched (*, b)
      unsearched (b, *)
    """
}

test "a crash moves a search with no from to the entry, and ends one that has it" {
  script = [
    settled("a b c d"),
    "loss 100",
    "range * * within 100 &",
    "range * * from b within 100 &",
    "wait 10",
    "loss 0",
    "crash a b",
  ]

  expect output_of(script) == """
    range * * from b: origin crashed after 10 ticks
      unsearched (*, *)
    range * * from c: incomplete after 100 ticks
      match c
      match d
      unsearched (*, c)
    """
}

test "a search that says from ends with its origin, even if that's the entry" {
  script = [settled("a b"), "nearest b from a within 100 &", "crash a"]
  expect output_of(script) == """
    nearest b from a: origin crashed after 0 ticks
      unsearched (*, *)
    """
}

test "a search that has moved asks again on its first timetable" {
  script = [settled("a b c"), "loss 100", "range b c within 500 &", "wait 30", "crash a", "loss 0"]

  expect output_of(script) == """
    range b c from b: complete after 52 ticks
      match b
      match c
    """
}

test "searches that their new origin can answer end at once, in the order that they began" {
  script = [
    settled("a b"),
    "loss 100",
    "range c c within 5 &",
    "range b b within 99 &",
    "nearest b within 99 &",
    "wait 10",
    "crash a",
  ]

  expect output_of(script) == """
    range c c from a: incomplete after 5 ticks
      unsearched [c, c]
    range b b from b: complete after 10 ticks
      match b
    nearest b from b: complete after 10 ticks
      match b
    """
}

test "a search that has moved keeps its place among those that run out with it" {
  script = [
    settled("a b c"),
    "loss 100",
    "range c c within 40 &",
    "range d d from b within 40 &",
    "wait 10",
    "crash a",
  ]

  expect output_of(script) == """
    range c c from b: incomplete after 40 ticks
      unsearched [c, c]
    range d d from b: incomplete after 40 ticks
      unsearched [d, d]
    """
}

test "a search ends at its last origin if no peer is left, even if one joins straight after" {
  start = "{settled("a b c")}\nloss 100\nrange * * within 100 &\nwait 10"
  (crashes, origin) = each(("crash a b c", "a"), ("crash a\ncrash c b", "b"))
  expect output_of([start, crashes, "join d"]) == """
    range * * from {origin}: origin crashed after 10 ticks
      unsearched (*, *)
    """
}

test "a search stays at an origin that's isolated, and moves only when that crashes" {
  start = "{settled("a b")}\nrange * * within 60 &\nisolate a\nwait 10"
  expect output_of([start]) == """
    range * * from a: incomplete after 60 ticks
      match a
      unsearched [b, *)
    """

  expect output_of([start, "crash a"]) == """
    range * * from b: incomplete after 60 ticks
      match b
      unsearched (*, b)
    """
}

test "a search that moves back to a new run of its first origin is printed once" {
  script = [
    settled("a b"),
    "loss 100",
    "range * * within 120 &",
    "crash a",
    "join a &",
    "crash b",
    "wait 300",
  ]

  expect output_of(script) == """
    range * * from a: incomplete after 120 ticks
      match a
      unsearched (*, a)
      unsearched (a, *)
    """
}
