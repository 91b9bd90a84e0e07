// Tries the rules in NOTES.md on random scripts, where searches overlap with joins and faults.
import ./audit
import ./helpers { ask, expect_one_holder, expect_skip_graph }
import ./messages { SearchId }
import ./network { Network, Outcome, Percent, usual_max_delay }
import ./search { Question }
import ./spans { Span }

type Letter = Int where 0 <= it < 12
type Group = u16  // Bit n stands for letter n.
type Lag = Int where 1 <= it <= 300

// The longer pauses end just as a failure is noticed, and just as its gap is taken over.
table Pause | ticks: Int {
  instant   | 1
  hop       | 4
  beat      | 25
  noticed   | 165
  mended    | 410
}

type Churn = join(Group) | crash(Group) | range(Letter, Letter, Letter) | nearest(Letter, Letter)
type Step = churn(Churn) | isolate(Group) | heal | blink(Group) | loss(Percent) | delay(Lag)

fn letter(n: Int) -> Text { "{Char(u8(97 + n))}" }

fn members(group: Group) -> List<Text> {
  List.filled_by(12, n => n).filter(n => (group >> n) & 1 == 1).map(n => letter(n))
}

// What was true while one search ran.
data Watched {
  low: Text,
  high: Text,
  is_nearest: Bool,
  ever_running: List<Text>,
  always_owed: List<Text>,
}

// Whether a search has to account for a running peer, as rule 4 says. It's excused only if it has
// lost its territory after 160 ticks of faults that could have kept it from being heard.
data Standing { is_owed: Bool = false, troubled_for: Int = 0, calm_for: Int = 0 }

fn Standing.tick(edit self, has_territory: Bool, is_troubled: Bool) {
  @calm_for = if is_troubled { 0 } else { @calm_for + 1 }
  if is_troubled { @troubled_for += 1 }
  if @calm_for >= 220 { @troubled_for = 0 }
  @is_owed = has_territory or (@is_owed and @troubled_for < 160)
}

type World {
  network: Network,
  standings: Map<Text, Standing> = Map(),
  watched: Map<SearchId, Watched> = Map(),
}

fn World.act(edit self, churn: Churn) {
  match churn {
    :join(group) => for name in members(group) {
      if @network.is_running(name) { continue }
      @network.join(name)
      @standings[name] = Standing { is_owed: @network.peer(name).has_joined() }
      for _, edit search in @watched { search.ever_running.push(name) }
    }
    :crash(group) => for name in members(group) {
      if @network.is_running(name) { @network.crash(name) }
      @excuse(name)
    }
    :range(origin, a, b) => @search(origin, letter(min(a, b)), letter(max(a, b)), is_nearest: false)
    :nearest(origin, target) => @search(origin, letter(target), letter(target), is_nearest: true)
  }
}

fn World.excuse(edit self, name: Str) {
  for _, edit search in @watched { search.always_owed.retain(other => other != name) }
}

fn World.isolate(edit self, group: Group) {
  names = members(group).filter(name => @network.is_running(name))
  @network.isolate(names)
}

fn World.search(edit self, origin: Int, low: Str, high: Str, is_nearest: Bool) {
  running = @network.names()
  if running.is_empty() { return }
  question: Question = if is_nearest { :nearest(low) } else { :range(Span.inclusive(low, high)) }
  always_owed = running.filter(name => @standing(name).is_owed)
  id = @network.start_search(running[origin % running.size], question)
  @watched[id] = Watched { low, high, is_nearest, ever_running: running, always_owed }
}

fn World.standing(self, name: Str) -> edit Standing {
  @standings.get(name) else panic("the peer has been started")
}

fn World.tick(edit self, names: [Text]) {
  @network.wait(1)
  for outcome in @network.take_outcomes() { @check(outcome) }
  expect_one_holder(@network, names)

  is_noisy = @network.loss > 15 or @network.max_delay > usual_max_delay
  for name in names {
    has_territory = @network.peer(name).has_joined()
    is_troubled = is_noisy or not @network.can_reach_entry(name)
    @standing(name).tick(has_territory, is_troubled)
    if not @standing(name).is_owed {
      @excuse(name)
    } else if not has_territory {
      // No search may happen to be running, so this looks at what one would be told.
      expect names.all(other => other == name or not @network.peer(other).territory.span.has(name))
    }
  }
}

fn World.wait(edit self, ticks: Int) {
  names = @network.names()
  for _ in 0..ticks { @tick(names) }
  for name in names {
    links = @network.peer(name).links
    expect links.left.all(link => link.to.name < name)
    expect links.right.all(link => link.to.name > name)
  }
}

fn World.check(edit self, outcome: Outcome) {
  search = @watched.swap_remove(outcome.id) else panic("a search has only one outcome")
  answer = outcome.answer else return
  matches = answer.matches
  expect every at in 1..matches.size { matches[at - 1] < matches[at] }
  expect matches.all(name => search.ever_running.has(name))

  var low = copy search.low, high = copy search.high
  if search.is_nearest {
    low = matches.first_where(name => name <= search.low) else ""
    high = matches.last_where(name => name >= search.high) else "z"
    expect matches.all(name => name == low or name == high)
  }

  expect matches.all(name => low <= name <= high)
  for name in search.always_owed.filter(name => low <= name <= high) {
    expect matches.has(name) or answer.unsearched.any(span => span.has(name))
  }
}

fn World.expect_recovery(edit self) {
  @network.heal()
  @network.loss = 0
  @network.max_delay = usual_max_delay
  @wait(1500)
  expect @watched.is_empty()
  expect audit.is_settled(@network)
  expect_skip_graph(@network)

  names = @network.names()
  origin = names.last() else return
  answer = ask(edit @network, origin, :range(Span.everything()))
  expect answer.matches == names and answer.unsearched.is_empty()
}

test "no search passes over a peer while others join and crash" (
  seed: u16,
  is_lossy: Bool,
  steps: List<(Churn, Pause)>,
) {
  set_time_limit(120s)
  var world = World { network: Network.new(seed) }
  if is_lossy { world.network.loss = 15 }
  world.act(:join(0b1011_0110_1101))
  for (churn, pause) in steps {
    world.act(churn)
    world.act(:range(seed % 12, 0, 11))
    world.wait(pause.ticks)
  }

  world.expect_recovery()
}

test "no search passes over a peer under any faults, and the peers mend afterward" (
  seed: u16,
  steps: List<(Step, Pause)>,
) {
  set_time_limit(120s)
  var world = World { network: Network.new(seed) }
  world.act(:join(0b1011_0110_1101))
  for (step, pause) in steps {
    match step {
      :churn(churn) => world.act(churn)
      :isolate(group) => world.isolate(group)
      :blink(group) => {
        world.network.heal()
        world.wait(7)
        world.isolate(group)
      }
      :heal => world.network.heal()
      :loss(percent) => world.network.loss = percent
      :delay(ticks) => world.network.max_delay = ticks
    }

    world.act(:range(seed % 12, 1, 10))
    world.wait(pause.ticks)
  }

  world.expect_recovery()
}
