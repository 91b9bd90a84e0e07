// How long a peer can be cut off before a search may pass over it.
import ./helpers { output_of, settled }
import ./printout { read_searches }

// The longest cut that README.md calls safe.
const safe_cut = 449

fn passes_over(output: Str, name: Str) -> Bool {
  searches = read_searches(output)
  expect not searches.is_empty()
  searches.any(search => {
    not search.found.any(found => found.1 == name)
      and not search.unsearched.any(gap => gap.has(name))
  })
}

fn cut_after_a_crash(ticks: Int) -> Text { "crash b\nwait 150\nisolate c\nwait {ticks}\nheal" }

test "a safe cut doesn't hide a peer whose neighbor has crashed" {
  expect not passes_over(output_of(["join a b c", cut_after_a_crash(safe_cut), "range * *"]), "c")
}

test "such a peer may outlast a longer cut, or count as failed well before the usual time" {
  expect output_of([settled("a b c"), cut_after_a_crash(200), "range c c within 1"]) == """
    range c c from a: incomplete after 1 tick
      unsearched [c, c]
    """

  expect output_of(["join a b c", cut_after_a_crash(270), "range * *"]) == """
    range * * from a: complete after 0 ticks
      match a
    """
}
