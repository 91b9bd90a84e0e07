// The lowest few of the names that a search has found. They're kept in order as they come, so that
// each report can be judged without sorting all that's been found.
import ./spans { Cut, Span }
import ./tally { Answer, is_ascending }

pub type Count = Int where 1 <= it <= 1_000_000_000

pub type Page { pub readonly count: Count, pub readonly names: List<Text> = [] }
  claim is_ascending(@names) and @names.size <= @count

pub fn Page.new(count: Count) -> Page { Page { count } }

// No name above this can ever be on the page.
pub fn Page.end(self) -> Cut {
  if @names.size < @count { :end } else { :after(@names[@count - 1]) }
}

// On a full page, a lower name pushes the last one off.
pub fn Page.add(edit self, name: Str) {
  at = @names.partition_point(other => other < name)
  if @names.get(at) == name { return }
  @names.insert(at, name)
  @names.truncate(@count)
}

// Keeps just the parts of the unsearched stretches in which a name for this page could be hiding.
pub fn Page.answer(self, unsearched: [Span]) -> Answer {
  end = @end()
  Answer {
    matches: @names,
    unsearched: unsearched.map(span => span.part_below(end)).filter(span => not span.is_empty()),
  }
}

// Being full isn't enough, since a lower name's report may be late or lost.
pub fn Page.is_complete(self, unsearched: [Span]) -> Bool {
  end = @end()
  unsearched.all(span => end.is_at_most(span.from))
}
