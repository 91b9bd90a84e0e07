// Drives random scripts, in which searches overlap with joins and faults. Each line goes through
// the script reader, and judge.tests holds what comes of it to the rules in NOTES.md.
import ./judge { Judge, expect_complete, expect_pointers_in_order }
import ./network { Percent, usual_max_delay }
import ./request { Request, Sought, script_line }
import ./runner { Runner }
import ./script

type Pick = Int where 0 <= it < 72  // It chooses a name, counting round again if there are fewer.
type Group = u16
type Lag = Int where 1 <= it <= 300
type Stall = Int where 300 < it <= 3000  // Long enough for a message to outlive a takeover.

// The longer pauses end just as a failure is noticed, and just before its gap is taken over.
table Pause | ticks: Int {
  instant   | 1
  hop       | 4
  beat      | 25
  noticed   | 165
  mended    | 410
}

// Joins and crashes share one case of Churn, so that they don't crowd the searches out.
type Turnover = join(Group) | crash(Group)
type Churn = turnover(Turnover) | search(Sought<Pick>, from: Pick)

type Step =
  | churn(Churn)
  | isolate(Group)
  | heal
  | blink(Group)
  | loss(Percent)
  | delay(Lag)
  | stall(Stall)

const everyone: Sought<Pick> = :range(none, none, none)
const first_peers: Group = 0b1011_0110_1101

fn pick(number: Int) -> Pick { number % 72 }

fn letters() -> List<Text> { List.filled_by(12, n => "{Char(u8(97 + n))}") }

// Enough for about a dozen levels. Some begin with others, or look like the output's punctuation.
fn crowd() -> List<Text> {
  stems = ["(", "0", "A", "[a", "a", "ab", "from", "m", "z", "~", "é", "語"]
  stems.flat_map(stem => ["", ")", "*", ",", ":", "]"].map(tail => "{stem}{tail}")).sorted()
}

// The cast is the names that a script may use, in order.
type World { cast: List<Text>, runner: Runner, judge: Judge, longest_stall: Int = 0 }

fn World.new(seed: Int, cast: [Text]) -> World {
  World { cast, runner: Runner.new(seed), judge: Judge.new(cast) }
}

fn World.name(self, at: Pick) -> Text { @cast[at % @cast.size] }

// Each of the low 12 bits stands for a twelfth of the cast. That's every twelfth name if the next
// bit is set, and otherwise a run of neighbors.
fn World.members(self, group: Group) -> List<Text> {
  is_scattered = (group >> 12) & 1 == 1
  var names = List<Text>()
  for at, name in @cast {
    bit = if is_scattered { at % 12 } else { at * 12 / @cast.size }
    if (group >> bit) & 1 == 1 { names.push(name) }
  }

  names
}

fn World.running(self, group: Group) -> List<Text> {
  @members(group).filter(name => @runner.network.is_running(name))
}

fn World.output_of(edit self, lines: Str) -> Text {
  for line in script.parse(lines) { @runner.run(line) }
  @runner.take_output()
}

fn World.run(edit self, lines: Str) {
  output = @output_of(lines)
  @judge.check_output(output, @runner.network)
}

fn World.join(edit self, group: Group) {
  names = @members(group).filter(name => not @runner.network.is_running(name))
  if names.is_empty() { return }
  @run("join {names.join(" ")} &")
  @judge.note_join(names, @runner.network)
}

fn World.crash(edit self, group: Group) {
  names = @running(group)
  if names.is_empty() { return }
  for name in names { @judge.excuse(name) }
  @run("crash {names.join(" ")}")
}

fn World.isolate(edit self, group: Group) {
  names = @running(group)
  if not names.is_empty() { @run("isolate {names.join(" ")}") }
}

fn World.with_names(self, sought: Sought<Pick>) -> Sought<Text> {
  match sought {
    :range(some(a), some(b), first) =>
      :range(min(@name(a), @name(b)), max(@name(a), @name(b)), first)
    :range(low, high, first) => :range(low.map(at => @name(at)), high.map(at => @name(at)), first)
    :nearest(target) => :nearest(@name(target))
  }
}

fn World.search(edit self, drawn: Request<Pick>) {
  running = @runner.network.names()
  if running.is_empty() { return }
  request = Request<Text> {
    sought: @with_names(drawn.sought),
    from: drawn.from.map(at => running[at % running.size]),
    within: drawn.within,
  }

  @judge.watch(request, @runner.network)
  @run(script_line(request))
}

fn World.wait(edit self, ticks: Int) {
  names = @runner.network.names()
  for _ in 0..ticks {
    @run("wait 1")
    @judge.check_tick(names, @runner.network)
  }

  expect_pointers_in_order(@runner.network)
}

fn World.take_step(edit self, step: Step) {
  match step {
    :churn(:turnover(:join(group))) => @join(group)
    :churn(:turnover(:crash(group))) => @crash(group)
    :churn(:search(sought, from)) => @search(Request { sought, from })
    :isolate(group) => @isolate(group)
    :blink(group) => {
      @run("heal")
      @wait(7)
      @isolate(group)
    }
    :heal => @run("heal")
    :loss(percent) => @run("loss {percent}")
    :delay(ticks) => @run("delay {ticks}")
    :stall(ticks) => {
      @run("delay {ticks}")
      @longest_stall = max(@longest_stall, ticks)
    }
  }
}

fn World.expect_recovery(edit self) {
  @run("heal\nloss 0\ndelay {usual_max_delay}")
  @wait(@longest_stall)  // That fault isn't over until its last message has arrived.
  @wait(1500)
  @judge.expect_mended(@runner.network)

  names = @runner.network.names()
  origin = names.last() else return
  expect_complete(@output_of("range * * from {origin}"), names)
}

test "no search passes over a peer while others join and crash" (
  seed: u16,
  is_lossy: Bool,
  steps: List<(Churn, Pause)>,
) {
  set_time_limit(120s)
  var world = World.new(seed, letters())
  if is_lossy { world.run("loss 15") }
  world.join(first_peers)
  for (churn, pause) in steps {
    world.take_step(:churn(churn))
    world.search(Request { sought: :range(0, 11, none), from: pick(seed % 12) })
    world.search(Request { sought: everyone, from: pick(seed + 5) })
    world.wait(pause.ticks)
  }

  world.expect_recovery()
}

fn World.play(edit self, steps: [(Step, Pause)], origin: Int) {
  @join(first_peers)
  for (step, pause) in steps {
    @take_step(step)
    @search(Request { sought: :range(1, @cast.size - 2, none), from: pick(origin) })
    @search(Request { sought: everyone, from: pick(origin + 5) })
    @wait(pause.ticks)
  }

  @expect_recovery()
}

test "no search passes over a peer under any faults, and the peers mend afterward" (
  seed: u16,
  steps: List<(Step, Pause)>,
) {
  set_time_limit(120s)
  var world = World.new(seed, letters())
  world.play(steps, seed)
}

type FewSteps = List<(Step, Pause)> where it.size <= 12

test "the rules hold for a crowd with awkward names, under any faults" (
  seed: u16,
  steps: FewSteps,
) {
  set_time_limit(120s)
  var world = World.new(seed, crowd())
  world.play(steps, seed)
}

data Round { step: Step, requests: [Request<Pick>; 3], pause: Pause }
type Rounds = List<Round> where it.size <= 20

// A heading has no `within`, so these searches begin a tick apart, and are told apart by that.
fn World.play_rounds(edit self, rounds: [Round], loss: Percent, is_mild: Bool) {
  @join(first_peers)
  @wait(100)
  @run("loss {if is_mild { loss / 4 } else { loss / 2 }}")
  for round in rounds {
    @take_step(round.step)
    if round.step is :churn(:search(_, _)) { @wait(1) }
    for request in round.requests {
      @search(request)
      @wait(1)
    }

    @search(Request { sought: everyone, within: 1000 })
    @wait(round.pause.ticks)
  }

  @expect_recovery()
}

test "searches with within or first end on time, keep to their count, lose no ground and pass over no peer" (
  seed: u16,
  loss: Percent,
  is_mild: Bool,
  rounds: Rounds,
) {
  set_time_limit(120s)
  var world = World.new(seed, letters())
  world.play_rounds(rounds, loss, is_mild)
}

test "the rules for within and first hold for a crowd too" (
  seed: u16,
  loss: Percent,
  is_mild: Bool,
  rounds: Rounds,
) {
  set_time_limit(120s)
  var world = World.new(seed, crowd())
  world.play_rounds(rounds, loss, is_mild)
}
