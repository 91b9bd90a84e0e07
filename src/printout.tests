// Reads searches back from what the command prints, going by README.md and not by the code.

// Such as `[ann, bob)`. An end that's none is `*`.
pub data Stretch { low: Text?, has_low: Bool, high: Text?, has_high: Bool }

pub fn Stretch.inclusive(low: Text?, high: Text?) -> Stretch {
  Stretch { low, has_low: low is not none, high, has_high: high is not none }
}

pub fn Stretch.has(self, name: Str) -> Bool {
  is_too_low = @low is some(low) and (name < low or (name == low and not @has_low))
  is_too_high = @high is some(high) and (name > high or (name == high and not @has_high))
  not is_too_low and not is_too_high
}

fn limit(word: Str) -> Text? {
  if word == "*" { none } else { word }
}

// Each name in `found` comes with its label, which is match, below or above.
pub data Printed {
  title: Text,
  verdict: Text,
  took: Int,
  found: List<(Text, Text)> = [],
  unsearched: List<Stretch> = [],
}

pub fn Printed.matches(self) -> List<Text> { @found.map(found => found.1) }

// How many of the matches and the unsearched stretches have this name.
pub fn Printed.mentions(self, name: Str) -> Int {
  @found.count(found => found.1 == name) + @unsearched.count(gap => gap.has(name))
}

pub fn read_searches(output: Str) -> List<Printed> {
  var searches = List<Printed>()
  for line in output.lines() {
    if not line.starts_with("  ") {
      searches.push(read_heading(line) else panic("not a search's heading: {line}"))
      continue
    }

    edit search = searches[searches.size - 1]
    match line.words().list() {
      ["unsearched", low, high] => search.unsearched.push(read_stretch(low, high))
      [label, name] if search.unsearched.is_empty() => search.found.push((label, name))
      else => panic("not a line of an answer: {line}")
    }
  }

  searches
}

fn read_heading(line: Str) -> Printed? {
  (title, some(rest)) = line.cut_last(':') else return none  // A name may have a colon too.
  (verdict, some(took)) = (try rest.strip_prefix(" ")).cut_text(" after ") else return none
  Printed { title, verdict, took: try took.cut(' ').0.to_int() }
}

fn read_stretch(low: Str, high: Str) -> Stretch {
  expect low[0] is '[' | '(' and low.ends_with(",") and high[high.size - 1] is ']' | ')'
  stretch = Stretch {
    low: limit(low[1..low.size - 1]),
    has_low: low.starts_with("["),
    high: limit(high[..high.size - 1]),
    has_high: high.ends_with("]"),
  }

  expect not (stretch.low is none and stretch.has_low)
  expect not (stretch.high is none and stretch.has_high)
  stretch
}
