// Reads a script, which has one command on each line.
import ./network { Delay, Percent }
import ./page { Count }

pub type Ticks = Int where 0 <= it <= 1_000_000_000
pub type TimeLimit = Int where 1 <= it <= 1_000_000_000

// An end that's none is open.
pub type Wanted = range(low: Text?, high: Text?, first: Count?) | nearest(Text)

pub type Command =
  | join(List<Text>)
  | crash(List<Text>)
  | isolate(List<Text>)
  | heal
  | loss(Percent)
  | delay(Delay)
  | wait(Ticks)
  | settle
  | search(Wanted, origin: Text?, within: TimeLimit?)
  | show(List<Text>)

// The script goes on without waiting for a command that's in the background.
pub data Line { number: Int, command: Command, is_background: Bool }

pub data Mistake { line_number: Int, message: Text }

data BadLine { message: Text }

table Verb | usage: Str {
  join     | "join NAME... [&]"
  crash    | "crash NAME..."
  isolate  | "isolate NAME..."
  heal     | "heal"
  loss     | "loss PERCENT, from 0 to 100"
  delay    | "delay TICKS, from 1 to 1000000000"
  wait     | "wait TICKS, from 0 to 1000000000"
  settle   | "settle"
  range    | "range LOW HIGH [first COUNT] [from NAME] [within TICKS] [&], with COUNT and TICKS from 1 to 1000000000"
  nearest  | "nearest NAME [from NAME] [within TICKS] [&], with TICKS from 1 to 1000000000"
  show     | "show [NAME...]"
}

pub fn parse(script: [u8]) -> List<Line> uses nothing {
  var lines = List<Line>(), number = 0
  for piece in (script.strip_prefix("\u{feff}") else script).split('\n') {
    // A carriage return ends a line too, unless a line feed is about to.
    for bytes in (piece.strip_suffix("\r") else piece).split('\r') {
      number += 1
      line = parse_line(bytes, number) catch e {
        fail Mistake { line_number: number, message: e.message }
      }

      if line is some(parsed) { lines.push(parsed) }
    }
  }

  lines
}

fn parse_line(bytes: [u8], number: Int) -> Line? {
  text = bytes.utf8() else fail BadLine { message: "the line isn't UTF-8" }
  var words = text.words().list()
  if words.find_where(word => word.starts_with("#")) is some(at) { words.truncate(at) }
  if words.any(word => word.chars.any(c => c.is_unsafe_to_print())) {
    fail BadLine { message: "the line has a control character" }
  }

  first = try words.first()
  verb = Verb.from_name(first) else fail BadLine { message: "there's no command called {first}" }
  is_background = verb is :join | :range | :nearest and words.last() == "&"
  operands = words[1..if is_background { words.size - 1 } else { words.size }]
  command = parse_command(verb, operands) else fail BadLine { message: "expected {verb.usage}" }
  Line { number, command, is_background }
}

fn parse_command(verb: Verb, operands: [Str]) -> Command? {
  match (verb, operands) {
    (:join, [_, ..]) => :join(parse_names(operands))
    (:crash, [_, ..]) => :crash(parse_names(operands))
    (:isolate, [_, ..]) => :isolate(parse_names(operands))
    (:heal, []) => :heal
    (:loss, [number]) => :loss(try Percent.of(try number.to_int()))
    (:delay, [number]) => :delay(try Delay.of(try number.to_int()))
    (:wait, [number]) => :wait(try Ticks.of(try number.to_int()))
    (:settle, []) => :settle
    (:range, [low, high, ..]) => {
      (first, options) = try parse_first(operands[2..])
      (origin, within) = try parse_options(options)
      :search(parse_range(low, high, first), origin.map(name => parse_name(name)), within)
    }
    (:nearest, [target, ..]) => {
      (origin, within) = try parse_options(operands[1..])
      :search(:nearest(parse_name(target)), origin.map(name => parse_name(name)), within)
    }
    (:show, _) => :show(parse_names(operands))
    else => none
  }
}

// Reads `[first COUNT]`, and returns the words after it too.
fn parse_first(words: [Str]) -> (Count?, [Str])? {
  match words {
    ["first", number, ..] => (try Count.of(try number.to_int()), words[2..])
    else => (none, words)
  }
}

// Reads `[from NAME] [within TICKS]`. It goes by position, since either word may also be a name.
fn parse_options(words: [Str]) -> (Str?, TimeLimit?)? {
  match words {
    [] => (none, none)
    ["from", origin] => (origin, none)
    ["within", number] => (none, try TimeLimit.of(try number.to_int()))
    ["from", origin, "within", number] => (origin, try TimeLimit.of(try number.to_int()))
    else => none
  }
}

fn parse_range(low: Str, high: Str, first: Count?) -> Wanted {
  if low != "*" and high != "*" and low > high {
    fail BadLine { message: "{low} comes after {high}" }
  }

  :range(parse_end(low), parse_end(high), first)
}

fn parse_end(word: Str) -> Text? {
  if word == "*" { none } else { parse_name(word) }
}

fn parse_name(word: Str) -> Text {
  if word == "*" or word == "&" { fail BadLine { message: "{word} can't be a name" } }
  word
}

fn parse_names(words: [Str]) -> List<Text> {
  var seen = Set<Text>()
  for word in words {
    if seen.has(word) { fail BadLine { message: "{word} is named twice" } }
    seen.add(parse_name(word))
  }

  seen.keys()
}
