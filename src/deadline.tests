// Runs scripts whose searches have `within`, and expects exactly what they print.
import ./runner { Runner }
import ./script

fn output_of(lines: [Str]) -> Text {
  var runner = Runner.new(1)
  for line in script.parse(lines.join("\n")) { runner.run(line) }
  runner.finish()
  runner.take_output().trim_suffix("\n")
}

// Each message takes one tick, so the counts don't depend on the seed.
fn settled(names: Str) -> Text { "delay 1\njoin {names}\nwait 400" }

test "a range search that's lost is complete on its second try" {
  expect output_of([settled("a b"), "loss 100", "range * * within 500 &", "wait 10", "loss 0"])
    == """
      range * * from a: complete after 52 ticks
        match a
        match b
      """
}

test "a nearest search that's lost twice is complete on its third try" {
  expect output_of([settled("a c"), "loss 100", "nearest b within 500 &", "wait 60", "loss 0"])
    == """
      nearest b from a: complete after 102 ticks
        below a
        above c
      """
}

test "a report that arrives on the deadline's tick counts" {
  search = "range from within from from"
  expect output_of([settled("from within"), "{search} within 2", "{search} within 1"]) == """
    range from within from from: complete after 2 ticks
      match from
      match within
    range from within from from: incomplete after 1 tick
      match from
      unsearched [within, within]
    """
}

test "asking again finds the peers that were behind a crashed one" {
  eight = "join ann bob cat dan eve fay gus hal"
  expect output_of([eight, "wait 400", "crash cat", "range b f within 300"]) == """
    range b f from ann: incomplete after 300 ticks
      match bob
      match dan
      match eve
      unsearched [cat, dan)
    """
}

test "a match stays after its peer crashes, and what's been searched isn't asked about again" {
  script = [settled("a b d"), "crash d", "range * * within 120 &", "wait 10", "crash b", "join aa"]
  expect output_of(script) == """
    range * * from a: incomplete after 120 ticks
      match a
      match b
      unsearched [d, *)
    """
}

test "a nearest search keeps a match that has crashed, until it finds a closer one" {
  start = "{settled("a c e")}\ncrash e\nnearest d within 120 &\nwait 10"
  expect output_of([start, "crash c"]) == """
    nearest d from a: incomplete after 120 ticks
      below c
      unsearched [e, *)
    """

  expect output_of([start, "join cc"]) == """
    nearest d from a: incomplete after 120 ticks
      below cc
      unsearched [e, *)
    """
}

test "searches that run out on the same tick are printed in the order that they began" {
  script = [
    settled("a b"),
    "loss 100",
    "range c d within 700 &",
    "wait 100",
    "range b b within 600 &",
    "range e f within 7 &",
  ]

  expect output_of(script) == """
    range e f from a: incomplete after 7 ticks
      unsearched [e, f]
    range c d from a: incomplete after 700 ticks
      unsearched [c, d]
    range b b from a: incomplete after 600 ticks
      unsearched [b, b]
    """
}

test "that order holds across origins, even if the later search's alarm was set first" {
  script = [
    settled("a b"),
    "loss 100",
    "range a a from b within 110 &",
    "wait 20",
    "range b b from a within 90 &",
  ]

  expect output_of(script) == """
    range a a from b: incomplete after 110 ticks
      unsearched [a, a]
    range b b from a: incomplete after 90 ticks
      unsearched [b, b]
    """
}

test "a peer that's cut off for long enough counts as failed, even in the middle of a search" {
  output = output_of([settled("a b c"), "isolate b", "range * * within 1000"])
  expect output.lines().map(line => line.cut_text(" after ").0)
    == ["range * * from a: complete", "  match a", "  match c"]
}
