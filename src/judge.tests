// Holds a running script to the rules in NOTES.md. It's told who joins and crashes and what's
// asked, and judges each search by what's printed for it. churn.tests drives the scripts.
import ./audit
import ./helpers { expect_one_holder, expect_skip_graph }
import ./messages { SearchId }
import ./network { Network, usual_max_delay }
import ./printout { Printed, Stretch, read_searches }
import ./request { Request, command }
import ./tally { Answer }

// The cast is the names that a script may use.
pub type Judge {
  cast: List<Text>,
  standings: Map<Text, Standing> = Map(),
  watched: List<Watched> = [],
  searches_started: Int = 0,
}

pub fn Judge.new(cast: [Text]) -> Judge { Judge { cast } }

// Call this after a `join` line.
pub fn Judge.note_join(edit self, names: [Text], network: Network) {
  for name in names {
    @standings[name] = Standing { is_owed: network.peer(name).has_joined() }
    for edit search in @watched { search.ever_running.push(name) }
  }
}

// The searches under way no longer have to account for this peer.
pub fn Judge.excuse(edit self, name: Str) {
  for edit search in @watched { search.always_owed.retain(other => other != name) }
}

// Call this before a search's line, which may print it at once.
pub fn Judge.watch(edit self, request: Request<Text>, network: Network) {
  running = network.names()
  @watched.push(Watched {
    id: SearchId(@searches_started),
    request,
    started_at: network.now,
    origin: request.from else network.entry?.name else panic("a peer is running"),
    ever_running: running,
    always_owed: running.filter(name => @standings[name].is_owed),
  })

  @searches_started += 1
}

// Call this after every line, with what it printed.
pub fn Judge.check_output(edit self, output: Str, network: Network) {
  for edit search in @watched { search.follow_move(network) }
  for printed in read_searches(output) { @check_search(printed, network) }
  expect @watched.all(search => network.is_running(search.origin))
}

fn Judge.check_search(edit self, printed: Printed, network: Network) {
  at = @watched.find_where(search => search.is_printed_as(printed, network.now))
  search = @watched.remove(at else panic("a search is printed once, with the time that it took"))
  if not network.is_running(search.origin) {
    search.expect_origin_crashed(printed)
    return
  }

  expect_true_verdict(printed)
  expect_sorted(printed)
  search.expect_on_time(printed)
  search.expect_real_peers(printed)
  search.expect_true_labels(printed)

  range = search.final_range(printed.matches())
  search.expect_no_extra_match(printed.matches())
  for name in @cast {
    expect_in_range_and_once(printed, range, name)
    search.expect_no_ground_lost(printed, range, name)
    search.expect_not_passed_over(printed, range, name)
  }
}

// Call this after every tick, with the names of the running peers in order.
pub fn Judge.check_tick(edit self, names: [Text], network: Network) {
  expect_one_holder(network, names)
  for edit search in @watched { search.expect_progress(network) }

  is_noisy = network.loss > 15 or network.max_delay > usual_max_delay
  for name in names {
    has_territory = network.peer(name).has_joined()
    is_troubled = is_noisy or not network.can_reach_entry(name)
    @standings[name].tick(has_territory, is_troubled)
    if not @standings[name].is_owed {
      @excuse(name)
    } else if not has_territory {
      // No search may happen to be running, so this looks at what one would be told.
      expect names.count(other => network.peer(other).territory.span.has(name)) == 1
    }
  }
}

pub fn Judge.expect_mended(self, network: Network) {
  expect @watched.is_empty()
  expect audit.is_settled(network)
  expect_skip_graph(network)
}

pub fn expect_pointers_in_order(network: Network) {
  for name in network.names() {
    links = network.peer(name).links
    expect links.left.all(link => link.to.name < name)
    expect links.right.all(link => link.to.name > name)
  }
}

pub fn expect_complete(output: Str, names: [Text]) {
  [printed] = read_searches(output) else panic("the search is printed")
  expect printed.verdict == "complete" and printed.matches() == names
  expect printed.unsearched.is_empty()
}

// Whether a search has to account for a running peer, as rule 4 says. It's excused only if it has
// lost its territory after 160 ticks of faults that could have kept it from being heard. At the
// worst time 137 are enough, which chance seldom finds, and cuts.tests sets up by hand.
data Standing { is_owed: Bool = false, troubled_for: Int = 0, calm_for: Int = 0 }

fn Standing.tick(edit self, has_territory: Bool, is_troubled: Bool) {
  @calm_for = if is_troubled { 0 } else { @calm_for + 1 }
  if is_troubled { @troubled_for += 1 }
  if @calm_for >= 220 { @troubled_for = 0 }
  @is_owed = has_territory or (@is_owed and @troubled_for < 160)
}

// What was true while one search ran.
data Watched {
  id: SearchId,
  request: Request<Text>,
  started_at: Int,
  origin: Text,
  ever_running: List<Text>,
  always_owed: List<Text>,
  progress: Answer? = none,  // What its origin knew at the last tick.
}

fn Watched.is_printed_as(self, printed: Printed, now: Int) -> Bool {
  printed.title == "{command(@request.sought)} from {@origin}" and printed.took == now - @started_at
}

fn Watched.follow_move(edit self, network: Network) {
  can_move = @request.within is not none and @request.from is none
  if can_move and not network.is_running(@origin) and network.entry is some(entry) {
    @origin = entry.name
    @progress = none
  }
}

// The names that still matter once it has these matches. A full page ends at its last one, and a
// nearest search needs only the names that would be closer.
fn Watched.final_range(self, matches: [Text]) -> Stretch {
  match @request.sought {
    :range(low, high, _) => Stretch.inclusive(low, @page_end(matches) else high)
    :nearest(target) => Stretch.inclusive(
      matches.first_where(name => name <= target),
      matches.last_where(name => name >= target),
    )
  }
}

fn Watched.page_end(self, matches: [Text]) -> Text? {
  count = try @request.first()
  matches.get(count - 1)
}

// A search with a deadline that hasn't been printed yet is still in time, is still incomplete, and
// has lost no ground since the last tick.
fn Watched.expect_progress(edit self, network: Network) {
  within = @request.within else return
  expect network.now < @started_at + within

  running = network.peer(@origin).searches.running.get(@id)
  answer = running?.answer() else panic("the search is at its origin")
  expect not answer.unsearched.is_empty()
  if @progress is some(earlier) and earlier != answer {
    @expect_no_extra_match(answer.matches)
    expect answer.unsearched.all(gap => earlier.unsearched.any(wider => wider.covers(gap)))
    if @request.sought is :range(_, _, _) {
      end = @page_end(answer.matches)
      expect earlier.matches.all(
        name => answer.matches.has(name) or (end is some(last) and last < name)
      )
    }
  }

  @progress = answer
}

fn Watched.expect_origin_crashed(self, printed: Printed) {
  expect printed.verdict == "origin crashed"
  expect printed.found.is_empty() and printed.unsearched == [@final_range([])]
}

fn expect_true_verdict(printed: Printed) {
  expect printed.verdict == if printed.unsearched.is_empty() { "complete" } else { "incomplete" }
}

fn expect_sorted(printed: Printed) {
  matches = printed.matches()
  expect every at in 1..matches.size { matches[at - 1] < matches[at] }
}

fn Watched.expect_on_time(self, printed: Printed) {
  within = @request.within else return
  expect printed.took == within or (printed.took < within and printed.verdict == "complete")
}

fn Watched.expect_real_peers(self, printed: Printed) {
  expect printed.matches().all(name => @ever_running.has(name))
}

fn Watched.expect_true_labels(self, printed: Printed) {
  for (label, name) in printed.found {
    target = if @request.sought is :nearest(sought) { sought } else { name }
    expect label == if name < target { "below" } else if name > target { "above" } else { "match" }
  }
}

// A page keeps to its range and its count, and a nearest search to one name on each side.
fn Watched.expect_no_extra_match(self, matches: [Text]) {
  match @request.sought {
    :range(low, high, first) => {
      expect matches.all(name => Stretch.inclusive(low, high).has(name))
      if first is some(count) { expect matches.size <= count }
    }
    :nearest(_) => {
      range = @final_range(matches)
      expect matches.all(name => name == range.low or name == range.high)
    }
  }
}

fn expect_in_range_and_once(printed: Printed, range: Stretch, name: Str) {
  expect printed.mentions(name) <= if range.has(name) { 1 } else { 0 }
}

fn Watched.expect_no_ground_lost(self, printed: Printed, range: Stretch, name: Str) {
  earlier = @progress else return
  was_unsearched = earlier.unsearched.any(gap => gap.has(name))
  expect was_unsearched or not printed.unsearched.any(gap => gap.has(name))
  if earlier.matches.has(name) and range.has(name) {
    expect printed.found.any(found => found.1 == name)
  }
}

fn Watched.expect_not_passed_over(self, printed: Printed, range: Stretch, name: Str) {
  if range.has(name) and @always_owed.has(name) { expect printed.mentions(name) == 1 }
}
