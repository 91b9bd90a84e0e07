// Why no search goes round in a loop. Links claims that each hop makes progress, in the sense
// that's given here, and that holds even if the peers' pointers are broken or change on the way.
import ./spans { Span }

// A peer that's been asked about a span.
pub data Stop { name: Text, span: Span }

spec fn starts_at_or_above(span: Span, name: Str) -> Bool {
  match span.from {
    :start => false
    :before(at) | :after(at) => name <= at
    :end => true
  }
}

// A branch goes left only with names that are below the sender, and right only to a peer that's at
// or below all of its names. So once it has gone right, it can't go left again.
pub spec fn is_onward(from: Str, asked: Span, to: Str, part: Span) -> Bool {
  goes_left =
    to < from and not starts_at_or_above(asked, from) and part.to.is_at_most(:before(from))
  goes_right = from < to and starts_at_or_above(part, to)
  (goes_left or goes_right) and not part.is_empty() and part.to.is_at_most(asked.to)
}

spec fn leads_to(from: Stop, to: Stop) -> Bool { is_onward(from.name, from.span, to.name, to.span) }

pub proof fn a_branch_never_comes_back(stops: [Stop]) {
  require every at in 1..stops.size { leads_to(stops[at - 1], stops[at]) }
  claim every later in 0..stops.size {
    every earlier in 0..later {
      leads_to(stops[earlier], stops[later]) and stops[earlier].name != stops[later].name
    }
  }

  if stops.size > 1 { a_branch_never_comes_back(stops[..stops.size - 1]) }
}

// A message for a target goes left until it's at or below it, and then right without passing it.
pub spec fn is_toward(target: Str, from: Str, to: Str) -> Bool {
  if from <= target { from < to <= target } else { to < from }
}

pub proof fn a_route_never_comes_back(target: Text, stops: [Text]) {
  require every at in 1..stops.size { is_toward(target, stops[at - 1], stops[at]) }
  claim every later in 0..stops.size {
    every earlier in 0..later {
      is_toward(target, stops[earlier], stops[later]) and stops[earlier] != stops[later]
    }
  }

  if stops.size > 1 { a_route_never_comes_back(target, stops[..stops.size - 1]) }
}
