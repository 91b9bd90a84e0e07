// How long a peer can be cut off before a search may pass over it.
import ./helpers { network_of, numbered, output_of, settled }
import ./network { Network, usual_max_delay }
import ./printout { read_searches }

// The longest cut that README.md calls safe, and how long a peer has to be connected before one.
const safe_cut = 136
const ticks_between_cuts = 25

const readme: [u8] = embed "../README.md"

expect readme.contains("A cut of up to {safe_cut} ticks is safe")

fn passes_over(output: Str, name: Str) -> Bool {
  searches = read_searches(output)
  expect not searches.is_empty()
  searches.any(search => search.mentions(name) == 0)
}

fn cut_after_a_crash(ticks: Int) -> Text { "crash b\nwait 150\nisolate c\nwait {ticks}\nheal" }

test "a safe cut doesn't hide a peer whose neighbor has crashed" {
  expect not passes_over(output_of(["join a b c", cut_after_a_crash(safe_cut), "range * *"]), "c")
}

test "such a peer may outlast a longer cut, or count as failed well before the usual time" {
  expect output_of([settled("a b c"), cut_after_a_crash(200), "range c c within 1"]) == """
    range c c from a: incomplete after 1 tick
      unsearched [c, c]
    """

  expect output_of(["join a b c", cut_after_a_crash(270), "range * *"]) == """
    range * * from a: complete after 0 ticks
      match a
    """
}

// With some bits, only b and c link a with d. They crash one after the other, so a soon bids for
// d's names, while d sees nothing wrong and just pings now and then.
const staggered_crashes = "crash b\nwait 120\ncrash c"

test "a safe cut doesn't hide a peer whose names are already being bid for" {
  script = [
    "join a b c &\nwait {each(0..20)}\njoin d &\nwait {300 + 20 * each(0..3)}",
    staggered_crashes,
    "wait {each(120, 140, 160)}\nisolate d\nwait {safe_cut}\nheal",
    "range * * &\nnearest d &\nwait 1\n".repeat(ticks_between_cuts),
  ]

  expect not passes_over(output_of(script, seed: each(0..4)), "d")
}

// The cut begins just in time to stop a ping that takes 5 ticks, 64 after the last was sent. A cut
// of 137 then also stops the seventh ping after that, which takes 1, and the eighth may be too
// slow.
fn can_hide_at_the_worst_time(cut: Int) -> Bool {
  script = [
    "delay 1\njoin a b c &\nwait 19\njoin d &\nwait 325",
    staggered_crashes,
    "wait 135\ndelay 5\nwait 5\ndelay 1",
    "isolate d\nwait {cut}\nheal",
    "wait {max(155 - cut, 0)}\ndelay 5\nwait 1\ndelay 1\nwait 3",
    "range * *",
  ]

  for seed in 0..200 {
    if passes_over(output_of(script, seed), "d") { return true }
  }

  false
}

test "at the worst time, a safe cut doesn't hide a peer, but one more tick can" {
  expect not can_hide_at_the_worst_time(safe_cut)
  expect can_hide_at_the_worst_time(safe_cut + 1)
}

const peer_count = 8

type Pick = Int where 0 <= it < peer_count
type Lag = Int where 1 <= it <= usual_max_delay
type Pause = Int where 0 <= it <= 200
type Change = crash(Pick) | join(Pick) | isolate(Pick) | cut_with(List<Pick>) | delay(Lag)
type Changes = List<(Change, Pause)> where it.size <= 30

// One peer never crashes, and is only cut off for the safe time. Anything may happen to the others.
type Trial { network: Network, victim: Text, heals_at: Int = 0 }

fn Trial.make(edit self, change: Change) {
  names = numbered(peer_count)
  others = @network.names().filter(name => name != @victim)
  match change {
    :crash(at) => if others.has(names[at]) { @network.crash(names[at]) }
    :join(at) => if not @network.is_running(names[at]) { @network.join(names[at]) }
    :isolate(at) => if others.has(names[at]) { @network.isolate([names[at]]) }
    :cut_with(picks) => {
      @wait(@heals_at + ticks_between_cuts - @network.now)
      @network.isolate([@victim] + picks.map(at => names[at]).filter(name => others.has(name)))
      @heals_at = @network.now + safe_cut
    }
    :delay(ticks) => @network.max_delay = ticks
  }
}

// A report covers only its sender's territory, so this looks at what any search could be told.
fn Trial.wait(edit self, ticks: Int) {
  others = @network.names().filter(name => name != @victim)
  for _ in 0..ticks {
    @network.wait(1)
    expect not others.any(other => @network.peer(other).territory.span.has(@victim))
    if @network.now == @heals_at { @network.heal() }
  }
}

test "safe cuts never hide a peer, while others join, crash and are cut off" (
  seed: u16,
  victim: Pick,
  changes: Changes,
) {
  set_time_limit(120s)
  names = numbered(peer_count)
  var trial = Trial { network: network_of(names, seed), victim: names[victim] }
  for (change, pause) in changes {
    trial.make(change)
    trial.wait(pause)
  }

  trial.make(:cut_with([]))
  trial.wait(safe_cut + 500)
}
