// Short random scripts for tests of the whole command. Unlike churn.tests, they make mistakes too.
import ./network { Percent }
import ./page { Count }

type Name = a | b | c
type Names = List<Name> where 1 <= it.size <= 3
type Ticks = Int where 1 <= it <= 2000

data Options { origin: Name?, within: Ticks?, is_waited_for: Bool }

pub type Step =
  | range(Options)
  | page(Count, Options)
  | nearest(Name, Options)
  | join(Names)
  | crash(Names)
  | isolate(Names)
  | heal
  | loss(Percent)
  | wait(Ticks)
  | settle
  | show(Names)

pub type Steps = List<Step> where it.size <= 12

fn Options.words(self) -> Text {
  from = @origin.map(origin => " from {origin.name}") else ""
  within = @within.map(ticks => " within {ticks}") else ""
  "{from}{within}{if @is_waited_for { "" } else { " &" }}"
}

fn listed(names: [Name]) -> Text { Set.of(names).keys().map(peer => peer.name).join(" ") }

pub fn Step.line(self) -> Text {
  match self {
    :range(options) => "range * *{options.words()}"
    :page(count, options) => "range * * first {count}{options.words()}"
    :nearest(target, options) => "nearest {target.name}{options.words()}"
    :join(names) => "join {listed(names)}"
    :crash(names) => "crash {listed(names)}"
    :isolate(names) => "isolate {listed(names)}"
    :heal => "heal"
    :loss(percent) => "loss {percent}"
    :wait(ticks) => "wait {ticks}"
    :settle => "settle"
    :show(names) => "show {listed(names)}"
  }
}

// A script with no mistake in it.
pub data Sketch { lines: List<Text> = ["join a b"], running: List<Name> = [:a, :b] }

pub fn Sketch.allows(self, step: Step) -> Bool {
  match step {
    :join(names) => not names.any(name => @running.has(name))
    :crash(names) | :isolate(names) | :show(names) => names.all(name => @running.has(name))
    :range(options) | :page(_, options) | :nearest(_, options) =>
      options.origin.map(name => @running.has(name)) else (not @running.is_empty())
    :heal | :loss(_) | :wait(_) | :settle => true
  }
}

// Leaves the step out if it would be a mistake.
pub fn Sketch.add(edit self, step: Step) {
  if not @allows(step) { return }
  @lines.push(step.line())
  if step is :join(names) { @running.extend(names) }
  if step is :crash(names) { @running.retain(name => not names.has(name)) }
}
