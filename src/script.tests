fn commands(script: Str) -> List<Command> { parse(script).map(line => line.command) }

fn complaint(script: [u8]) -> Text {
  _ = parse(script) catch e { return "{e.line_number}: {e.message}" }
  "none"
}

test "each command is read" {
  expect commands("join b a\ncrash a\nisolate b\nheal\nloss 100\ndelay 1\nwait 0\nsettle\nshow")
    == [
      :join(["b", "a"]),
      :crash(["a"]),
      :isolate(["b"]),
      :heal,
      :loss(100),
      :delay(1),
      :wait(0),
      :settle,
      :show([]),
    ]

  expect commands("range a a\nrange * from from from\nnearest é from a") == [
    :search(:range("a", "a"), none),
    :search(:range(none, "from"), "from"),
    :search(:nearest("é"), "a"),
  ]
}

test "comments, blank lines and Windows line endings are skipped" {
  expect parse("\u{feff}# peers\r\n\r\n\tjoin c# & # later\r\n")
    == [Line { number: 3, command: :join(["c#"]), is_background: true }]
}

test "a mistake is given with its line" {
  expect complaint("heal\n\nleave a") == "3: there's no command called leave"
  expect complaint("join &") == "1: expected join NAME... [&]"
  expect complaint("join a b a") == "1: a is named twice"
  expect complaint("join *") == "1: * can't be a name"
  expect complaint("crash a &") == "1: & can't be a name"
  expect complaint("range b a") == "1: b comes after a"
  expect complaint("range a b to c") == "1: expected range LOW HIGH [from NAME] [&]"
  expect complaint("loss 101") == "1: expected loss PERCENT, from 0 to 100"
  expect complaint("delay 0") == "1: expected delay TICKS, from 1 to 1000000000"
  expect complaint("wait 99999999999999999999") == "1: expected wait TICKS, from 0 to 1000000000"
  expect complaint("join a\u{1b}b") == "1: the line has a control character"
  expect complaint([0xff]) == "1: the line isn't UTF-8"
}

test "a damaged script is read or refused" (position: u16, new_byte: u8?) {
  var script = copy "join a b &\nloss 5 # c\nrange * b from a &\nnearest a\n".bytes
  at = Int(position) % script.size
  if new_byte is some(byte) { script[at] = byte } else { script.truncate(at) }
  _ = complaint(script)
}
