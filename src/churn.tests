// Tries the rules in NOTES.md on random scripts, where searches overlap with joins and faults. Each
// line goes through the script reader, and each search is judged by what's printed for it.
import ./audit
import ./helpers { expect_one_holder, expect_skip_graph }
import ./messages { SearchId }
import ./network { Percent, usual_max_delay }
import ./printout { Printed, Stretch, read_searches }
import ./request { Request, Sought, command, script_line }
import ./runner { Runner }
import ./script
import ./tally { Answer }

type Pick = Int where 0 <= it < 72  // It chooses a name, counting round again if there are fewer.
type Group = u16
type Lag = Int where 1 <= it <= 300
type Stall = Int where 300 < it <= 3000  // Long enough for a message to outlive a takeover.

// The longer pauses end just as a failure is noticed, and just before its gap is taken over.
table Pause | ticks: Int {
  instant   | 1
  hop       | 4
  beat      | 25
  noticed   | 165
  mended    | 410
}

type Turnover = join(Group) | crash(Group)
type Churn = turnover(Turnover) | search(Sought<Pick>, from: Pick)

type Step =
  | churn(Churn)
  | isolate(Group)
  | heal
  | blink(Group)
  | loss(Percent)
  | delay(Lag)
  | stall(Stall)

const everyone: Sought<Pick> = :range(none, none, none)
const first_peers: Group = 0b1011_0110_1101

fn pick(number: Int) -> Pick { number % 72 }

fn letters() -> List<Text> { List.filled_by(12, n => "{Char(u8(97 + n))}") }

// Enough for about a dozen levels. Some begin with others, or look like the output's punctuation.
fn crowd() -> List<Text> {
  stems = ["(", "0", "A", "[a", "a", "ab", "from", "m", "z", "~", "é", "語"]
  stems.flat_map(stem => ["", ")", "*", ",", ":", "]"].map(tail => "{stem}{tail}")).sorted()
}

// What was true while one search ran.
data Watched {
  id: SearchId,
  request: Request<Text>,
  started_at: Int,
  origin: Text,
  ever_running: List<Text>,
  always_owed: List<Text>,
  progress: Answer? = none,  // What its origin knew at the last tick.
}

fn Watched.title(self) -> Text { "{command(@request.sought)} from {@origin}" }

fn Watched.scope(self) -> Stretch {
  match @request.sought {
    :range(low, high, _) => Stretch.inclusive(low, high)
    :nearest(_) => Stretch.inclusive(none, none)
  }
}

fn Watched.target(self) -> Text? {
  if @request.sought is :nearest(target) { target } else { none }
}

fn Watched.can_move(self) -> Bool { @request.within is not none and @request.from is none }

// Once a search with `first` has its count of matches, no name after this one matters.
fn Watched.page_end(self, matches: [Text]) -> Text? {
  count = try @request.first()
  expect matches.size <= count
  matches.get(count - 1)
}

// Whether a search has to account for a running peer, as rule 4 says. It's excused only if it has
// lost its territory after 160 ticks of faults that could have kept it from being heard. At the
// worst time 137 are enough, which chance seldom finds, and cuts.tests sets up by hand.
data Standing { is_owed: Bool = false, troubled_for: Int = 0, calm_for: Int = 0 }

fn Standing.tick(edit self, has_territory: Bool, is_troubled: Bool) {
  @calm_for = if is_troubled { 0 } else { @calm_for + 1 }
  if is_troubled { @troubled_for += 1 }
  if @calm_for >= 220 { @troubled_for = 0 }
  @is_owed = has_territory or (@is_owed and @troubled_for < 160)
}

// The cast is the names that a script may use, in order.
type World {
  cast: List<Text>,
  runner: Runner,
  standings: Map<Text, Standing> = Map(),
  watched: List<Watched> = [],
  searches_started: Int = 0,
  longest_stall: Int = 0,
}

fn World.new(seed: Int, cast: [Text]) -> World { World { cast, runner: Runner.new(seed) } }

fn World.name(self, at: Pick) -> Text { @cast[at % @cast.size] }

// Each of the low 12 bits stands for a twelfth of the cast. That's every twelfth name if the next
// bit is set, and otherwise a run of neighbors.
fn World.members(self, group: Group) -> List<Text> {
  is_scattered = (group >> 12) & 1 == 1
  var names = List<Text>()
  for at, name in @cast {
    bit = if is_scattered { at % 12 } else { at * 12 / @cast.size }
    if (group >> bit) & 1 == 1 { names.push(name) }
  }

  names
}

fn World.standing(self, name: Str) -> edit Standing {
  @standings.get(name) else panic("the peer has been started")
}

// Runs a line of a script, and checks the searches that it prints.
fn World.run(edit self, text: Str) {
  for line in script.parse(text) { @runner.run(line) }
  @follow_moves()
  for printed in read_searches(@runner.take_output()) { @check(printed) }
}

fn World.follow_moves(edit self) {
  entry = @runner.network.entry else return
  for edit search in @watched {
    if not search.can_move() or @runner.network.is_running(search.origin) { continue }
    search.origin = entry.name
    search.progress = none
  }
}

fn World.running(self, group: Group) -> List<Text> {
  @members(group).filter(name => @runner.network.is_running(name))
}

fn World.act(edit self, churn: Churn) {
  match churn {
    :turnover(:join(group)) => @join(group)
    :turnover(:crash(group)) => @crash(group)
    :search(sought, from) => @search(Request { sought, from })
  }
}

fn World.join(edit self, group: Group) {
  names = @members(group).filter(name => not @runner.network.is_running(name))
  if names.is_empty() { return }
  @run("join {names.join(" ")} &")
  for name in names {
    @standings[name] = Standing { is_owed: @runner.network.peer(name).has_joined() }
    for edit search in @watched { search.ever_running.push(name) }
  }
}

fn World.crash(edit self, group: Group) {
  names = @running(group)
  if names.is_empty() { return }
  for name in names { @excuse(name) }
  @run("crash {names.join(" ")}")
  expect @watched.all(search => not names.has(search.origin))
}

fn World.excuse(edit self, name: Str) {
  for edit search in @watched { search.always_owed.retain(other => other != name) }
}

fn World.isolate(edit self, group: Group) {
  names = @running(group)
  if not names.is_empty() { @run("isolate {names.join(" ")}") }
}

fn World.with_names(self, sought: Sought<Pick>) -> Sought<Text> {
  match sought {
    :range(some(a), some(b), first) =>
      :range(min(@name(a), @name(b)), max(@name(a), @name(b)), first)
    :range(low, high, first) => :range(low.map(at => @name(at)), high.map(at => @name(at)), first)
    :nearest(target) => :nearest(@name(target))
  }
}

fn World.search(edit self, drawn: Request<Pick>) {
  running = @runner.network.names()
  if running.is_empty() { return }
  request = Request<Text> {
    sought: @with_names(drawn.sought),
    from: drawn.from.map(at => running[at % running.size]),
    within: drawn.within,
  }

  origin = request.from else @runner.network.entry?.name else panic("a peer is running")
  always_owed = running.filter(name => @standing(name).is_owed)
  started_at = @runner.network.now
  @watched.push(Watched {
    id: SearchId(@searches_started),
    request,
    started_at,
    origin,
    ever_running: running,
    always_owed,
  })

  @searches_started += 1
  @run(script_line(request))
}

// Checks the searches with a deadline that haven't been printed yet.
fn World.expect_progress(edit self) {
  for edit search in @watched {
    within = search.request.within else continue
    expect @runner.network.now < search.started_at + within

    running = @runner.network.peer(search.origin).searches.running.get(search.id)
    answer = running?.answer() else panic("the search is at its origin")
    expect not answer.unsearched.is_empty()
    if search.progress is some(earlier) and earlier != answer {
      expect answer.unsearched.all(gap => earlier.unsearched.any(wider => wider.covers(gap)))
      if search.target() is none {
        end = search.page_end(answer.matches)
        expect earlier.matches.all(
          name => answer.matches.has(name) or (end is some(last) and last < name)
        )
      }
    }

    search.progress = answer
  }
}

fn World.tick(edit self, names: [Text]) {
  @run("wait 1")
  expect_one_holder(@runner.network, names)
  @expect_progress()

  is_noisy = @runner.network.loss > 15 or @runner.network.max_delay > usual_max_delay
  for name in names {
    has_territory = @runner.network.peer(name).has_joined()
    is_troubled = is_noisy or not @runner.network.can_reach_entry(name)
    @standing(name).tick(has_territory, is_troubled)
    if not @standing(name).is_owed {
      @excuse(name)
    } else if not has_territory {
      // No search may happen to be running, so this looks at what one would be told.
      expect names.count(other => @runner.network.peer(other).territory.span.has(name)) == 1
    }
  }
}

fn World.wait(edit self, ticks: Int) {
  names = @runner.network.names()
  for _ in 0..ticks { @tick(names) }
  for name in names {
    links = @runner.network.peer(name).links
    expect links.left.all(link => link.to.name < name)
    expect links.right.all(link => link.to.name > name)
  }
}

fn World.check(edit self, printed: Printed) {
  started_at = @runner.network.now - printed.took
  at = @watched.find_where(
    search => search.title() == printed.title and search.started_at == started_at
  )
  search = @watched.remove(at else panic("a search is printed once, with the time that it took"))
  if not @runner.network.is_running(search.origin) {
    expect printed.verdict == "origin crashed"
    expect printed.found.is_empty() and printed.unsearched == [search.scope()]
    return
  }

  expect printed.verdict == if printed.unsearched.is_empty() { "complete" } else { "incomplete" }
  if search.request.within is some(within) {
    expect printed.took == within or (printed.took < within and printed.verdict == "complete")
  }

  matches = printed.found.map(found => found.1)
  expect every i in 1..matches.size { matches[i - 1] < matches[i] }
  expect matches.all(name => search.ever_running.has(name))
  for (label, name) in printed.found {
    target = search.target() else name
    expect label == if name < target { "below" } else if name > target { "above" } else { "match" }
  }

  // For a nearest search, this is where a closer name would be.
  var range = search.scope()
  if search.target() is some(target) {
    range = Stretch.inclusive(
      matches.first_where(name => name <= target),
      matches.last_where(name => name >= target),
    )

    expect matches.all(name => name == range.low or name == range.high)
  }

  if search.page_end(matches) is some(last) {
    expect range.has(last)
    range = Stretch.inclusive(range.low, last)
  }

  for name in @cast {
    if search.progress is some(earlier) {
      was_unsearched = earlier.unsearched.any(gap => gap.has(name))
      expect was_unsearched or not printed.unsearched.any(gap => gap.has(name))
      if earlier.matches.has(name) and range.has(name) { expect matches.has(name) }
    }

    mentions =
      matches.count(other => other == name) + printed.unsearched.count(gap => gap.has(name))
    expect mentions <= if range.has(name) { 1 } else { 0 }
    if range.has(name) and search.always_owed.has(name) { expect mentions == 1 }
  }
}

fn World.expect_recovery(edit self) {
  @run("heal\nloss 0\ndelay {usual_max_delay}")
  @wait(@longest_stall)  // That fault isn't over until its last message has arrived.
  @wait(1500)
  expect @watched.is_empty()
  expect audit.is_settled(@runner.network)
  expect_skip_graph(@runner.network)

  names = @runner.network.names()
  origin = names.last() else return
  for line in script.parse("range * * from {origin}") { @runner.run(line) }
  [printed] = read_searches(@runner.take_output()) else panic("the search is printed")
  expect printed.verdict == "complete" and printed.found.map(found => found.1) == names
  expect printed.unsearched.is_empty()
}

test "no search passes over a peer while others join and crash" (
  seed: u16,
  is_lossy: Bool,
  steps: List<(Churn, Pause)>,
) {
  set_time_limit(120s)
  var world = World.new(seed, letters())
  if is_lossy { world.run("loss 15") }
  world.join(first_peers)
  for (churn, pause) in steps {
    world.act(churn)
    world.search(Request { sought: :range(0, 11, none), from: pick(seed % 12) })
    world.search(Request { sought: everyone, from: pick(seed + 5) })
    world.wait(pause.ticks)
  }

  world.expect_recovery()
}

fn World.take_step(edit self, step: Step) {
  match step {
    :churn(churn) => @act(churn)
    :isolate(group) => @isolate(group)
    :blink(group) => {
      @run("heal")
      @wait(7)
      @isolate(group)
    }
    :heal => @run("heal")
    :loss(percent) => @run("loss {percent}")
    :delay(ticks) => @run("delay {ticks}")
    :stall(ticks) => {
      @run("delay {ticks}")
      @longest_stall = max(@longest_stall, ticks)
    }
  }
}

fn World.play(edit self, steps: [(Step, Pause)], origin: Int) {
  @join(first_peers)
  for (step, pause) in steps {
    @take_step(step)
    @search(Request { sought: :range(1, @cast.size - 2, none), from: pick(origin) })
    @search(Request { sought: everyone, from: pick(origin + 5) })
    @wait(pause.ticks)
  }

  @expect_recovery()
}

test "no search passes over a peer under any faults, and the peers mend afterward" (
  seed: u16,
  steps: List<(Step, Pause)>,
) {
  set_time_limit(120s)
  var world = World.new(seed, letters())
  world.play(steps, seed)
}

type FewSteps = List<(Step, Pause)> where it.size <= 12

test "the rules hold for a crowd with awkward names, under any faults" (
  seed: u16,
  steps: FewSteps,
) {
  set_time_limit(120s)
  var world = World.new(seed, crowd())
  world.play(steps, seed)
}

data Round { step: Step, requests: [Request<Pick>; 3], pause: Pause }
type Rounds = List<Round> where it.size <= 20

// A heading has no `within`, so these searches begin a tick apart, and are told apart by that.
fn World.play_rounds(edit self, rounds: [Round], loss: Percent, is_mild: Bool) {
  @join(first_peers)
  @wait(100)
  @run("loss {if is_mild { loss / 4 } else { loss / 2 }}")
  for round in rounds {
    @take_step(round.step)
    if round.step is :churn(:search(_, _)) { @wait(1) }
    for request in round.requests {
      @search(request)
      @wait(1)
    }

    @search(Request { sought: everyone, within: 1000 })
    @wait(round.pause.ticks)
  }

  @expect_recovery()
}

test "searches with within or first end on time, keep to their count, lose no ground and pass over no peer" (
  seed: u16,
  loss: Percent,
  is_mild: Bool,
  rounds: Rounds,
) {
  set_time_limit(120s)
  var world = World.new(seed, letters())
  world.play_rounds(rounds, loss, is_mild)
}

test "the rules for within and first hold for a crowd too" (
  seed: u16,
  loss: Percent,
  is_mild: Bool,
  rounds: Rounds,
) {
  set_time_limit(120s)
  var world = World.new(seed, crowd())
  world.play_rounds(rounds, loss, is_mild)
}
