fn commands(script: Str) -> List<Command> { parse(script).map(line => line.command) }

fn complaint(script: [u8]) -> Text {
  _ = parse(script) catch e { return "{e.line_number}: {e.message}" }
  "none"
}

const range_form = "range LOW HIGH [first COUNT] [from NAME] [within TICKS] [&], with COUNT and TICKS from 1 to 1000000000"
const nearest_form = "nearest NAME [from NAME] [within TICKS] [&], with TICKS from 1 to 1000000000"

test "each command is read" {
  expect commands("join b a\ncrash a\nisolate b\nheal\nloss 100\ndelay 1\nwait 0\nsettle\nshow")
    == [
      :join(["b", "a"]),
      :crash(["a"]),
      :isolate(["b"]),
      :heal,
      :loss(100),
      :delay(1),
      :wait(0),
      :settle,
      :show([]),
    ]

  expect commands("range a a\nrange * from from from\nnearest é from a") == [
    :search(:range("a", "a", none), none, none),
    :search(:range(none, "from", none), "from", none),
    :search(:nearest("é"), "a", none),
  ]
}

test "a search may have a time limit, and within and from are still names" {
  cases: List<(Text, Command)> = [
    ("range a b within 1", :search(:range("a", "b", none), none, 1)),
    ("nearest a from b within 1000000000 &", :search(:nearest("a"), "b", 1_000_000_000)),
    ("range 5 within", :search(:range("5", "within", none), none, none)),
    ("range within within from within", :search(:range("within", "within", none), "within", none)),
    ("nearest from within 5", :search(:nearest("from"), none, 5)),
    ("nearest within from within within 5", :search(:nearest("within"), "within", 5)),
  ]

  for (line, command) in cases { expect commands(line) == [command] }
}

test "a bad time limit, or one in the wrong place, is answered with the form" {
  tail = each(
    "within 0",
    "within -1",
    "within 1000000001",
    "within 99999999999999999999",
    "within 1.5",
    "within soon",
    "within",
    "within &",
    "within 5 from a",
    "within 5 within 5",
    "& within 5",
    "from within 5",
    "from a within 0",
    "from a within",
  )

  expect complaint("range a b {tail}") == "1: expected {range_form}"
  expect complaint("nearest a {tail}") == "1: expected {nearest_form}"
}

test "a range may have a count, and first is still a name" {
  cases: List<(Text, Command)> = [
    ("range a b first 1", :search(:range("a", "b", 1), none, none)),
    ("range * * first 1000000000 within 5 &", :search(:range(none, none, 1_000_000_000), none, 5)),
    ("range 5 first", :search(:range("5", "first", none), none, none)),
    ("range a first from first", :search(:range("a", "first", none), "first", none)),
    ("range first * first 2 from first within 9", :search(:range("first", none, 2), "first", 9)),
    ("nearest first from first", :search(:nearest("first"), "first", none)),
  ]

  for (line, command) in cases { expect commands(line) == [command] }
}

test "a bad count, or one in the wrong place, is answered with the form" {
  tail = each(
    "first 0",
    "first -1",
    "first 1000000001",
    "first 99999999999999999999",
    "first 1.5",
    "first 1,000",
    "first *",
    "first",
    "first &",
    "first from a",
    "first 5 first 5",
    "first 5 within 0",
    "first 5 within 5 from a",
    "from a first 5",
    "within 5 first 5",
    "& first 5",
  )

  expect complaint("range a b {tail}") == "1: expected {range_form}"
}

test "no name has a character below !, so adding that to a page's last name skips nobody" {
  name = "a{Char(u8(each(0..33)))}b"
  parsed = commands("join {name}") catch _ { return }
  expect parsed == [:join(["a", "b"])]
}

test "a nearest search takes no count" {
  expect complaint("nearest a first 1") == "1: expected {nearest_form}"
}

test "comments, blank lines and Windows line endings are skipped" {
  expect parse("\u{feff}# peers\r\n\r\n\tjoin c# & # later\r\n")
    == [Line { number: 3, command: :join(["c#"]), is_background: true }]
}

table LineEnd | text: Str {
  lf          | "\n"
  cr          | "\r"
  cr_lf       | "\r\n"
}

table Sample | text: Str        | joins: Str {
  empty      | ""               | ""
  spaces     | " \t\u{c}"       | ""
  comment    | "#\u{c}join a"   | ""
  plain      | "join a"         | "a"
  form_feed  | "join a\u{c}b"   | "a b"
  commented  | "join a# b #c d" | "a# b"
}

test "a script has the same commands and line numbers, whichever way each line ends" (
  lines: List<(Sample, LineEnd)>,
) {
  var script = "", expected = List<Line>(), number = 0
  for (sample, end) in lines {
    text = "{sample.text}{end.text}"
    if not (script.ends_with("\r") and text == "\n") { number += 1 }
    script.add(text)
    if sample.joins.is_empty() { continue }
    names = sample.joins.words().map(name => "{name}")
    expected.push(Line { number, command: :join(names), is_background: false })
  }

  expect parse(script) == expected
  expect parse(script.trim_end()) == expected
  expect complaint(concat([script, [0xff]])) == "{number + 1}: the line isn't UTF-8"
}

test "a mistake is given with its line" {
  expect complaint("heal\n\nleave a") == "3: there's no command called leave"
  expect complaint("join &") == "1: expected join NAME... [&]"
  expect complaint("join a b a") == "1: a is named twice"
  expect complaint("join *") == "1: * can't be a name"
  expect complaint("crash a &") == "1: & can't be a name"
  expect complaint("range b a") == "1: b comes after a"
  expect complaint("range a b to c") == "1: expected {range_form}"
  expect complaint("loss 101") == "1: expected loss PERCENT, from 0 to 100"
  expect complaint("delay 0") == "1: expected delay TICKS, from 1 to 1000000000"
  expect complaint("wait 99999999999999999999") == "1: expected wait TICKS, from 0 to 1000000000"
  expect complaint("join a\u{1b}b") == "1: the line has a control character"
  expect complaint([0xff]) == "1: the line isn't UTF-8"
}

test "a damaged script is read or refused" (position: u16, new_byte: u8?) {
  var script =
    copy "join a b &\nloss 5 # c\nrange * b from a &\nnearest a\nnearest a within 9\n".bytes
  at = Int(position) % script.size
  if new_byte is some(byte) { script[at] = byte } else { script.truncate(at) }
  _ = complaint(script)
}
