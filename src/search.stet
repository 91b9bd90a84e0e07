// A search, as the peer that started it keeps it.
import ./deadline { Deadline }
import ./page {
  Count, Page, a_page_ends_after_the_first_few, finding_more_lets_no_name_back, is_among_first,
}
import ./spans { Span }
import ./tally { Answer, Tally, any_has, is_ascending, is_unbeaten }

// A search with no deadline ends with what it has once it has had no report for this many ticks.
const patience = 300

pub type Question = range(Span, first: Count?) | nearest(Text)

// The names that could be in the answer.
pub fn Question.scope(self) -> Span {
  match self {
    :range(span, _) => span
    :nearest(_) => Span.everything()
  }
}

// Which of the names in its tally's range a search is looking for.
pub type Goal = all | first(Page) | nearest(target: Text)

fn Question.goal(self) -> Goal {
  match self {
    :range(_, none) => :all
    :range(_, some(count)) => :first(Page.new(count))
    :nearest(target) => :nearest(target)
  }
}

pub type Search {
  pub readonly goal: Goal,
  pub readonly deadline: Deadline?,
  pub readonly tally: Tally,
  pub readonly heard_at: Int,
}
  claim if @goal is :nearest(_) { @tally.range == Span.everything() }
  claim if @goal is :first(page) { page.is_start_of(@tally.found) }

// The question that it's answering, which is what the claims judge it by.
pub spec fn Search.question(self) -> Question {
  match @goal {
    :all => :range(@tally.range, none)
    :first(page) => :range(@tally.range, page.count)
    :nearest(target) => :nearest(target)
  }
}

pub fn Search.new(question: Question, deadline: Deadline?, now: Int) -> Search {
  claim result.question() == question
    and result.deadline == deadline
    and result.tally.found.is_empty()
  claim every name: Text {
    any_has(result.tally.unsearched, name) == question.scope().has(name)
  }

  Search { goal: question.goal(), deadline, tally: Tally.new(question.scope()), heard_at: now }
}

// A report takes just the names that it covers off the unsearched ones, and finds only its sender.
pub spec fn is_recorded(before: Search, after: Search, peer: Str, covered: Span) -> Bool {
  after.question() == before.question() and after.deadline == before.deadline and every name: Text {
    is_found = name == peer and covered.has(name) and before.question().scope().has(name)
    after.tally.found.has(name) == (before.tally.found.has(name) or is_found)
      and any_has(after.tally.unsearched, name)
        == (any_has(before.tally.unsearched, name) and not covered.has(name))
  }
}

pub fn Search.record(edit self, peer: Str, covered: Span, now: Int) {
  claim is_recorded(old self, self, peer, covered) and @heard_at == now

  @tally.record(peer, covered)
  if edit @goal is :first(page) and @tally.found.has(peer) { page.add(peer) }
  @heard_at = now
}

// The unsearched stretches that could still change the answer.
pub fn Search.gaps(self) -> List<Span> {
  claim result == @answer().unsearched

  match @goal {
    :all => @tally.unsearched
    :first(page) => page.gaps(@tally.unsearched)
    :nearest(target) => @tally.nearest(target).unsearched
  }
}

// A deadline isn't looked at here, since more reports may yet arrive on its tick.
pub fn Search.is_over(self, now: Int) -> Bool {
  // It ends as soon as it's complete. The 300 is spelled out in order to check `patience`.
  claim result
    == (@answer().unsearched.is_empty() or (@deadline is none and now - @heard_at >= 300))

  is_complete = match @goal {
    :all => @tally.unsearched.is_empty()
    :first(page) => page.is_complete(@tally.unsearched)
    :nearest(target) => @tally.nearest(target).unsearched.is_empty()
  }

  is_complete or (@deadline is none and now - @heard_at >= patience)
}

// The answer is sorted, and has all that the tally knows of the names that matter, and no others.
pub spec fn is_answer(answer: Answer, search: Search) -> Bool {
  is_ascending(answer.matches) and every name: Text {
    matters = match search.question() {
      :range(span, none) => span.has(name)
      :range(span, some(count)) =>
        span.has(name) and is_among_first(search.tally.found, count, name)
      :nearest(target) => is_unbeaten(search.tally.found, target, name)
    }

    answer.matches.has(name) == (matters and search.tally.found.has(name))
      and any_has(answer.unsearched, name) == (matters and any_has(search.tally.unsearched, name))
  }
}

pub fn Search.answer(self) -> Answer {
  claim is_answer(result, self)

  // It never has too many matches, and leaves a name out only if that's after a full count of them.
  claim if @question() is :range(_, some(count)) {
    result.matches.size <= count and every name: Text {
      could_match = @tally.found.has(name) or any_has(@tally.unsearched, name)
      is_listed = result.matches.has(name) or any_has(result.unsearched, name)
      if could_match and not is_listed {
        result.matches.size == count and result.matches[count - 1] < name
      }
    }
  }

  if @goal is :first(page) {
    prove every name: Text {
      is_among_first(@tally.found, page.count, name) == not page.end().is_below(name)
    } by {
      a_page_ends_after_the_first_few(page, @tally.found, name)
    }
  }

  match @goal {
    :all => @tally.answer()
    :first(page) => Answer { matches: page.names, unsearched: page.gaps(@tally.unsearched) }
    :nearest(target) => @tally.nearest(target)
  }
}

// It's the same search, and has forgotten nothing that it was told.
pub spec fn has_kept_ground(before: Search, after: Search) -> Bool {
  after.question() == before.question() and after.deadline == before.deadline and every name: Text {
    (after.tally.found.has(name) or not before.tally.found.has(name))
      and (any_has(before.tally.unsearched, name) or not any_has(after.tally.unsearched, name))
  }
}

// So waiting longer never gives a worse answer.
pub proof fn a_later_answer_is_no_worse(before: Search, after: Search) {
  require has_kept_ground(before, after)
  claim every name: Text {
    if any_has(after.answer().unsearched, name) { any_has(before.answer().unsearched, name) }
  }

  claim if before.question() is :range(_, none) {
    every name in before.answer().matches { after.answer().matches.has(name) }
  }

  // A match leaves a page only once there are enough lower ones to fill it.
  claim if before.question() is :range(_, some(count)) {
    every name in before.answer().matches {
      after.answer().matches.has(name) == is_among_first(after.tally.found, count, name)
    }
  }

  if before.question() is :range(_, some(count)) {
    prove every name: Text {
      if is_among_first(after.tally.found, count, name) {
        is_among_first(before.tally.found, count, name)
      }
    } by {
      finding_more_lets_no_name_back(before.tally.found, after.tally.found, count, name)
    }
  }
}
