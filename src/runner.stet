// Carries out a script's commands on a simulated network.
import ./audit
import ./deadline { Deadline }
import ./messages { SearchId }
import ./network { Network, Outcome }
import ./wording
import ./script { Line, Mistake, TimeLimit, Wanted }
import ./search { Question }
import ./spans { Span }
import ./tally { Answer }

// A fault can keep a join or a repair from ever finishing, so the script moves on after this long.
const max_wait = 5000

const ticks_per_audit = 10

// A search that the script has asked for, and that hasn't been printed yet.
data Asked { wanted: Wanted, origin: Text, has_from: Bool, began_at: Int, within: TimeLimit? }

fn Asked.question(self) -> Question {
  match @wanted {
    :range(low, high, first) => :range(Span.inclusive(low, high), first)
    :nearest(target) => :nearest(target)
  }
}

fn Asked.deadline(self) -> Deadline? {
  @within.map(ticks => Deadline { began_at: @began_at, ends_at: @began_at + ticks })
}

fn Asked.outlives_origin(self) -> Bool { @within is not none and not @has_from }

pub type Runner {
  pub readonly network: Network,
  asked: Map<SearchId, Asked> = Map(),
  output: Text = "",
}

// A run uses no ports, such as a clock or the system's randomness, so the seed decides all of it.
pub fn Runner.new(seed: Int) -> Runner uses nothing { Runner { network: Network.new(seed) } }

// Returns what the commands have printed since the last call.
pub fn Runner.take_output(edit self) -> Text { replace(edit @output, "") }

pub fn Runner.run(edit self, line: Line) uses nothing {
  // No part of a line with a mistake is carried out.
  claim if fails { identical(self, old self) }

  match line.command {
    :join(names) => @join(names, line)
    :crash(names) => {
      @check_running(names, line)
      @crash(names)
    }
    :isolate(names) => {
      @check_running(names, line)
      @network.isolate(names)
    }
    :heal => @network.heal()
    :loss(percent) => @network.loss = percent
    :delay(ticks) => @network.max_delay = ticks
    :wait(ticks) => for _ in 0..ticks { @tick() }
    :settle => @settle()
    :search(wanted, origin, within) => @search(wanted, origin, within, line)
    :show(names) => {
      @check_running(names, line)
      for name in if names.is_empty() { @network.names() } else { names } {
        @output.add(wording.pointer_lines(@network.peer(name).links))
      }
    }
  }

  @print_outcomes()
}

// Waits for the searches that are still in the background.
pub fn Runner.finish(edit self) uses nothing {
  while not @asked.is_empty() { @tick() }
}

fn Runner.check_running(self, names: [Text], line: Line) {
  if names.first_where(name => not @network.is_running(name)) is some(name) {
    fail Mistake { line_number: line.number, message: "{name} isn't running" }
  }
}

fn Runner.join(edit self, names: [Text], line: Line) {
  if names.first_where(name => @network.is_running(name)) is some(name) {
    fail Mistake { line_number: line.number, message: "{name} is already running" }
  }

  for name in names { @network.join(name) }
  if line.is_background { return }

  var joining = copy names
  for _ in 0..max_wait {
    @tick()
    joining.retain(name => not @network.peer(name).is_in_place())
    if joining.is_empty() { return }
  }

  @output.add("still joining after {max_wait} ticks: {joining.join(" ")}\n")
}

// Searches move after the last crash, so that none moves to a peer that's about to go.
fn Runner.crash(edit self, names: [Text]) {
  for name in names { @network.crash(name) }

  var moving = List<SearchId>()
  for outcome in @network.take_outcomes() {
    if @asked[outcome.id].outlives_origin() and @network.entry is not none {
      moving.push(outcome.id)
    } else {
      @print_outcome(outcome)
    }
  }

  for id in moving.sorted() { @move_to_entry(id) }
}

fn Runner.move_to_entry(edit self, id: SearchId) {
  origin = copy @network.entry?.name else panic("a peer is left")
  @asked[id].origin = origin
  @start_at_origin(id)
}

fn Runner.settle(edit self) {
  var waited = 0
  while not audit.is_settled(@network) {
    if waited >= max_wait {
      @output.add("not settled after {waited} ticks\n")
      return
    }

    for _ in 0..ticks_per_audit { @tick() }
    waited += ticks_per_audit
  }

  @output.add("settled after {waited} ticks\n")
}

fn Runner.search(edit self, wanted: Wanted, named_origin: Text?, within: TimeLimit?, line: Line) {
  origin = named_origin
    else @network.entry?.name
    else fail Mistake { line_number: line.number, message: "no peer is running" }
  @check_running([origin], line)

  id = @network.new_search_id()
  has_from = named_origin is not none
  @asked[id] = Asked { wanted, origin, has_from, began_at: @network.now, within }
  @start_at_origin(id)
  @print_outcomes()
  while not line.is_background and @asked.has(id) { @tick() }
}

fn Runner.start_at_origin(edit self, id: SearchId) {
  asked = @asked[id]
  @network.start_search(id, asked.origin, asked.question(), asked.deadline())
}

fn Runner.tick(edit self) {
  @network.wait(1)
  @print_outcomes()
}

fn Runner.print_outcomes(edit self) {
  for outcome in @network.take_outcomes() { @print_outcome(outcome) }
}

fn Runner.print_outcome(edit self, outcome: Outcome) {
  asked = @asked.swap_remove(outcome.id) else panic("a search is printed only once")
  verdict = wording.verdict(outcome.answer)
  answer = outcome.answer else Answer { matches: [], unsearched: [asked.question().scope()] }
  took = wording.time_taken(@network.now - asked.began_at)
  @output.add("{wording.search_title(asked.wanted, asked.origin)}: {verdict} after {took}\n")
  @output.add(wording.answer_lines(asked.wanted, answer))
}
