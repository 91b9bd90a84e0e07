// A search, as the peer that started it keeps it.
import ./spans { Span }
import ./tally { Answer, Tally }

// A search that has had no report for this many ticks ends with what it has.
const patience = 300

pub type Question = range(Span) | nearest(Text)

// The names that could be in the answer.
pub fn Question.scope(self) -> Span {
  match self {
    :range(span) => span
    :nearest(_) => Span.everything()
  }
}

pub type Search { question: Question, tally: Tally, heard_at: Int }

pub fn Search.new(question: Question, now: Int) -> Search {
  Search { question, tally: Tally.new(question.scope()), heard_at: now }
}

pub fn Search.record(edit self, peer: Str, covered: Span, now: Int) {
  @tally.record(peer, covered)
  @heard_at = now
}

pub fn Search.is_over(self, now: Int) -> Bool {
  is_complete = match @question {
    :range(_) => @tally.unsearched.is_empty()
    :nearest(target) => @tally.nearest(target).unsearched.is_empty()
  }

  is_complete or now - @heard_at >= patience
}

pub fn Search.answer(self) -> Answer {
  match @question {
    :range(_) => @tally.answer()
    :nearest(target) => @tally.nearest(target)
  }
}
