// The searches that a peer keeps as their origin, from their start until it gives their answers.
import ./deadline { Deadline }
import ./messages { Outbox, SearchId }
import ./search { Question, Search, has_kept_ground, is_answer, is_recorded }
import ./spans { Span }

pub type Searches { pub readonly running: Map<SearchId, Search> = Map() }

pub fn Searches.new() -> Searches { Searches {} }

pub fn Searches.start(edit self, id: SearchId, question: Question, deadline: Deadline?, now: Int) {
  @running[id] = Search.new(question, deadline, now)
}

// Takes in a peer's report, and ends the search if that was all that it was waiting for.
pub fn Searches.record(
  edit self,
  id: SearchId,
  peer: Str,
  covered: Span,
  now: Int,
  edit outbox: Outbox,
) {
  claim outbox.messages == old outbox.messages
  claim takes_report(old self, self, old outbox, outbox, id, peer, covered)

  edit search = @running.get(id) else return  // It came too late.
  search.record(peer, covered, now)
  @finish_if_over(id, now, edit outbox)
}

// Gives up on the searches that have no deadline, and have heard nothing for too long.
pub fn Searches.give_up_on_silent(edit self, now: Int, edit outbox: Outbox) {
  claim only_advances(old self, self, old outbox, outbox)
  claim every id, search in old @running { @running.has(id) or search.is_over(now) }

  for id in @running.keys() {
    invariant only_advances(old self, self, old outbox, outbox)
    invariant every other, search in old @running {
      if @running.get(other) is some(kept) { identical(kept, search) } else { search.is_over(now) }
    }

    @finish_if_over(id, now, edit outbox)
  }
}

fn Searches.finish_if_over(edit self, id: SearchId, now: Int, edit outbox: Outbox) {
  claim outbox.messages == old outbox.messages

  // A search is either left as it was, or ends with one answer, which is its own.
  claim if (old @running).get(id) is some(before) {
    if before.is_over(now) {
      not @running.has(id) and outbox.answers == old outbox.answers + [(id, before.answer())]
    } else {
      identical(self, old self) and outbox.answers == old outbox.answers
    }
  }

  search = @running.get(id) else panic("the search is under way")
  if search.is_over(now) { @finish(id, edit outbox) }
}

// Ends a search with what it has, whether or not that's complete.
pub fn Searches.finish(edit self, id: SearchId, edit outbox: Outbox) {
  claim (old @running).get(id) is some(ended)
    and outbox.answers == old outbox.answers + [(id, ended.answer())]

  search = @running.swap_remove(id) else panic("the search is under way")
  outbox.answers.push((id, search.answer()))
}

// Each search keeps its ground, and is answered once if it has ended, and otherwise not at all.
pub spec fn only_advances(
  before: Searches,
  after: Searches,
  old_outbox: Outbox,
  outbox: Outbox,
) -> Bool {
  every id: SearchId {
    new_answers = outbox.times_answered(id) - old_outbox.times_answered(id)
    if after.running.get(id) is some(later) {
      before.running.get(id) is some(earlier)
        and has_kept_ground(earlier, later)
        and new_answers == 0
    } else {
      new_answers == if before.running.has(id) { 1 } else { 0 }
    }
  }
}

// If the search is still running, the report is recorded, and is in the answer if that ends it.
pub spec fn takes_report(
  before: Searches,
  after: Searches,
  old_outbox: Outbox,
  outbox: Outbox,
  id: SearchId,
  peer: Str,
  covered: Span,
) -> Bool {
  search = before.running.get(id)
    else return identical(after, before) and outbox.answers == old_outbox.answers
  if after.running.get(id) is some(recorded) {
    return is_recorded(search, recorded, peer, covered) and outbox.answers == old_outbox.answers
  }

  (answered, answer) = outbox.answers.last() else return false
  outbox.answers.size == old_outbox.answers.size + 1 and answered == id and any recorded: Search {
    is_recorded(search, recorded, peer, covered) and is_answer(answer, recorded)
  }
}
