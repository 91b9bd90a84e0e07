// The lowest few of the names that a search has found. They're kept in order as they come, so that
// each report can be judged without sorting all that's been found.
import ./spans { Cut, Span }
import ./tally { any_has, is_ascending }

pub type Count = Int where 1 <= it <= 1_000_000_000

pub type Page { pub readonly count: Count, pub readonly names: List<Text> = [] }
  claim is_ascending(@names) and @names.size <= @count

pub fn Page.new(count: Count) -> Page { Page { count } }

// No name above this can ever be on the page.
pub fn Page.end(self) -> Cut {
  if @names.size < @count { :end } else { :after(@names[@count - 1]) }
}

// Fewer than `count` of the names that were found come before this one.
pub spec fn is_among_first(found: Set<Text>, count: Int, name: Str) -> Bool {
  found.keys().count(other => other < name) < count
}

pub proof fn finding_more_lets_no_name_back(
  before: Set<Text>,
  after: Set<Text>,
  count: Int,
  name: Text,
) {
  require every other in before { after.has(other) }
  claim if is_among_first(after, count, name) { is_among_first(before, count, name) }

  pigeonhole(
    before.keys().filter(other => other < name),
    other => other,
    after.keys().filter(other => other < name),
  )
}

// It has each name that was found, up to its end, and no other.
pub spec fn Page.is_start_of(self, found: Set<Text>) -> Bool {
  every name: Text {
    @names.has(name) == (found.has(name) and not @end().is_below(name))
  }
}

pub proof fn a_page_ends_after_the_first_few(page: Page, found: Set<Text>, name: Text) {
  require page.is_start_of(found)
  claim is_among_first(found, page.count, name) == not page.end().is_below(name)

  // Either the whole page is lower than the name, or the lower names leave its last place free.
  lower = found.keys().filter(other => other < name)
  if page.end().is_below(name) {
    pigeonhole(page.names, other => other, lower)
  } else {
    pigeonhole(lower, other => other, page.names.first_items(page.count - 1))
  }
}

// On a full page, a lower name pushes the last one off.
pub fn Page.add(edit self, name: Str) {
  claim @count == old @count and @end().is_at_most((old self).end())
  claim every other: Text {
    @names.has(other) == (((old @names).has(other) or other == name) and not @end().is_below(other))
  }

  at = @names.partition_point(other => other < name)
  if @names.get(at) == name { return }
  @names.insert(at, name)
  @names.truncate(@count)
}

// Keeps just the parts of the unsearched stretches in which a name for this page could be hiding.
pub fn Page.gaps(self, unsearched: [Span]) -> List<Span> {
  claim every name: Text {
    any_has(result, name) == (any_has(unsearched, name) and not @end().is_below(name))
  }

  end = @end()
  unsearched.map(span => span.part_below(end)).filter(span => not span.is_empty())
}

// Being full isn't enough, since a lower name's report may be late or lost.
pub fn Page.is_complete(self, unsearched: [Span]) -> Bool {
  proved require every span in unsearched { not span.is_empty() }
  claim result == @gaps(unsearched).is_empty()

  end = @end()
  unsearched.all(span => end.is_at_most(span.from))
}
