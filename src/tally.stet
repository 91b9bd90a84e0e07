// What the peer that started a search knows so far. The whole range begins as unsearched, and only
// a report takes anything off it. So a lost branch is left over, with no need to notice the loss.
import ./spans { Span }

pub type Tally {
  pub readonly range: Span,
  pub readonly found: Set<Text>,
  pub readonly unsearched: List<Span>,
}
  claim every name in @found { @range.has(name) }
  claim are_in_order(@unsearched)
  claim every name: Text {
    if any_has(@unsearched, name) { @range.has(name) and not @found.has(name) }
  }

pub spec fn any_has(spans: [Span], name: Str) -> Bool {
  any span in spans { span.has(name) }
}

// None is empty, and each ends before the next begins.
pub spec fn are_in_order(spans: [Span]) -> Bool {
  (every span in spans { not span.is_empty() }) and every later in 0..spans.size {
    every earlier in 0..later { spans[earlier].to.is_at_most(spans[later].from) }
  }
}

// Sorted, with no duplicates.
pub spec fn is_ascending(names: [Text]) -> Bool {
  every later in 0..names.size {
    every earlier in 0..later { names[earlier] < names[later] }
  }
}

pub data Answer { matches: List<Text>, unsearched: List<Span> }

pub fn Tally.new(range: Span) -> Tally {
  claim result.range == range and result.found.is_empty()
  claim every name: Text { any_has(result.unsearched, name) == range.has(name) }

  Tally { range, found: Set(), unsearched: if range.is_empty() { [] } else { [range] } }
}

// Takes in a peer's report that there's nobody in `covered` but, perhaps, itself.
pub fn Tally.record(edit self, peer: Str, covered: Span) {
  claim @range == old @range
  claim every name: Text {
    any_has(@unsearched, name) == (any_has(old @unsearched, name) and not covered.has(name))
  }

  claim every name: Text {
    @found.has(name)
      == ((old @found).has(name) or (name == peer and covered.has(name) and @range.has(name)))
  }

  subtract(edit @unsearched, covered)
  if covered.has(peer) and @range.has(peer) { @found.add(peer) }
}

fn subtract(edit spans: List<Span>, hole: Span) {
  proved require are_in_order(spans)
  claim are_in_order(spans)
  claim every name: Text {
    any_has(spans, name) == (any_has(old spans, name) and not hole.has(name))
  }

  if hole.is_empty() { return }
  first = spans.partition_point(span => span.to.is_at_most(hole.from))
  end = spans.partition_point(span => not hole.to.is_at_most(span.from))
  if first >= end { return }

  below = Span { from: spans[first].from, to: hole.from }
  above = Span { from: hole.to, to: spans[end - 1].to }
  var kept = List<Span>()
  if not below.is_empty() { kept.push(below) }
  if not above.is_empty() { kept.push(above) }
  spans.replace_range(first, end, kept)
}

pub fn Tally.answer(self) -> Answer {
  claim is_ascending(result.matches)
  claim every name in result.matches { @range.has(name) }
  claim every name: Text { result.matches.has(name) == @found.has(name) }
  claim result.unsearched == @unsearched

  Answer { matches: @found.keys().sorted(), unsearched: @unsearched }
}

// Keeps the closest name found on each side of the target, or the target itself if that was found,
// and the unsearched stretches in which a closer one could be hiding.
pub fn Tally.nearest(self, target: Str) -> Answer {
  claim is_ascending(result.matches)
  claim every name: Text {
    result.matches.has(name) == (@found.has(name) and is_unbeaten(@found, target, name))
  }

  claim every name: Text {
    any_has(result.unsearched, name)
      == (any_has(@unsearched, name) and is_unbeaten(@found, target, name))
  }

  found = @answer().matches
  window = Span.inclusive(
    found.last_where(name => name <= target),
    found.first_where(name => name >= target),
  )

  prove every name: Text { window.has(name) == is_unbeaten(@found, target, name) }
  Answer {
    matches: found.filter(name => window.has(name)),
    unsearched: @unsearched.map(span => span.overlap(window)).filter(span => not span.is_empty()),
  }
}

// Nothing that was found is closer to the target on this name's side.
pub spec fn is_unbeaten(found: Set<Text>, target: Str, name: Str) -> Bool {
  every other in found {
    not (name < other <= target) and not (target <= other < name)
  }
}
