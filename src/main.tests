// These tests run the real main on a simulated machine.
import server/scenarios { CommandResult, run_command, start_command, write_file }
import ./helpers { join_eight, settled, without_ticks }
import ./sketch { Sketch, Steps }

fn with_tool(scene: fn()) {
  scenarios.run(main, autostart: false, files: [("in", "join a\nrange * *\n")], scene)
}

// Runs a script that should succeed, and expects its output, apart from how long things took.
fn expect_output(lines: [Str], expected: [Str]) {
  result = run_command("", input: lines.join("\n"))
  expect result.exit_code == 0 and result.stderr == ""
  expect without_ticks(result.stdout) == expected
}

fn success(output: Str) -> CommandResult { CommandResult { stdout: "{output}\n" } }

fn refusal(message: Str) -> CommandResult {
  CommandResult { exit_code: 1, stderr: "skipgraph: {message}\n" }
}

test "a crash leaves a stretch unsearched until the peers have mended it" with scenarios {
  with_tool(
    () => expect_output(
      [join_eight, "settle", "range b f", "crash cat", "range b f", "settle", "range b f"],
      [
        "settled",
        "range b f from ann: complete",
        "  match bob",
        "  match cat",
        "  match dan",
        "  match eve",
        "range b f from ann: incomplete",
        "  match bob",
        "  match eve",
        "  unsearched [cat, eve)",
        "settled",
        "range b f from ann: complete",
        "  match bob",
        "  match dan",
        "  match eve",
      ],
    )
  )
}

// The ticks change with almost any change to the protocol. When they do, update README.md too.
test "the README's example prints just what it shows" with scenarios {
  with_tool(() => {
    script = [join_eight, "settle", "nearest dave", "crash cat", "range b f", "settle", "range b f"]
    expect run_command("", input: script.join("\n")).stdout.lines().join("\n") == """
      settled after 20 ticks
      nearest dave from ann: complete after 12 ticks
        below dan
        above eve
      range b f from ann: incomplete after 313 ticks
        match bob
        match eve
        unsearched [cat, eve)
      settled after 110 ticks
      range b f from ann: complete after 8 ticks
        match bob
        match dan
        match eve
      """
  })
}

test "a later try finds the peer behind a crash, and a longer deadline outlasts the gap"
    with scenarios {
  with_tool(() => {
    script = [join_eight, "settle", "crash cat", "range b f within 300 &", "range b f within 1000"]
    expect run_command("", input: script.join("\n")).stdout.lines().join("\n") == """
      settled after 20 ticks
      range b f from ann: incomplete after 300 ticks
        match bob
        match dan
        match eve
        unsearched [cat, dan)
      range b f from ann: complete after 456 ticks
        match bob
        match dan
        match eve
      """
  })
}

test "the next page starts at the last name with ! added" with scenarios {
  with_tool(() => {
    script = [join_eight, "settle", "range b * first 3", "range dan! * first 3"]
    expect run_command("", input: script.join("\n")).stdout.lines().join("\n") == """
      settled after 20 ticks
      range b * first 3 from ann: complete after 9 ticks
        match bob
        match cat
        match dan
      range dan! * first 3 from ann: complete after 13 ticks
        match eve
        match fay
        match gus
      """
  })
}

test "a nearest search says which side each name is on" with scenarios {
  with_tool(
    () => expect_output(
      [join_eight, "nearest dave from hal", "nearest eve", "nearest Al"],
      [
        "nearest dave from hal: complete",
        "  below dan",
        "  above eve",
        "nearest eve from ann: complete",
        "  match eve",
        "nearest Al from ann: complete",
        "  above ann",
      ],
    )
  )
}

test "a nearest search takes no time if its origin can answer it alone" with scenarios {
  with_tool(() => {
    searches = "nearest b\nnearest a\nnearest z\nnearest b from d\n"
    write_file("peers.txt", "{settled("b d")}\n{searches}")
    expect run_command("peers.txt --seed 7") == success("""
      nearest b from b: complete after 0 ticks
        match b
      nearest a from b: complete after 0 ticks
        above b
      nearest z from b: complete after 2 ticks
        below d
      nearest b from d: complete after 2 ticks
        match b
      """)
  })
}

test "capitals come before small letters, and a search ends with the last peer" with scenarios {
  with_tool(() => {
    script = [settled("a B"), "range * *", "range A Z", "nearest B within 100 &", "crash a B"]
    expect run_command("", input: script.join("\n")) == success("""
      range * * from a: complete after 2 ticks
        match B
        match a
      range A Z from a: complete after 2 ticks
        match B
      nearest B from a: origin crashed after 0 ticks
        unsearched (*, *)
      """)
  })
}

test "searches start at the next oldest peer only while the oldest is cut off" with scenarios {
  with_tool(() => {
    script = [settled("a b"), "settle", "isolate a", "range b b", "heal", "range b b"]
    expect run_command("", input: script.join("\n")) == success("""
      settled after 0 ticks
      range b b from b: complete after 0 ticks
        match b
      range b b from a: complete after 2 ticks
        match b
      """)
  })
}

test "a search in the background is printed when it ends, even after the script" with scenarios {
  with_tool(
    () => expect_output(
      [join_eight, "range cat * &", "crash ann", "nearest zed &", "range bob bob"],
      [
        "range cat * from ann: origin crashed",
        "  unsearched [cat, *)",
        "range bob bob from bob: complete",
        "  match bob",
        "nearest zed from bob: complete",
        "  below hal",
      ],
    )
  )
}

test "peers that are cut off count as failed, and come back after a heal" with scenarios {
  with_tool(
    () => expect_output(
      [
        "join ann bob cat", "isolate cat", "settle", "range * *", "range * * from cat", "heal",
        "settle", "range c d",
      ],
      [
        "settled",
        "range * * from ann: complete",
        "  match ann",
        "  match bob",
        "range * * from cat: incomplete",
        "  match cat",
        "  unsearched (*, cat)",
        "  unsearched (cat, *)",
        "settled",
        "range c d from ann: complete",
        "  match cat",
      ],
    )
  )
}

test "a search among peers that stay together outlasts an isolate or a heal" with scenarios {
  with_tool(() => {
    search = "range c d from c &"
    script = each("{search}\nisolate c d", "isolate c d\n{search}\nheal")
    expect_output(
      ["join a b c d", script],
      ["range c d from c: complete", "  match c", "  match d"],
    )
  })
}

// A newcomer can't take over names while another peer may hold a lease on them. Here c renews its
// lease during the brief heal, so a still has no territory when the two searches begin.
test "two sides of a partition never both vouch for everything" with scenarios {
  with_tool(() => {
    script = [
      "join c &", "wait 107", "isolate c", "wait 4", "join a &", "wait 105", "heal", "wait 8",
      "isolate c", "wait 135", "range * * from a &", "range * * from c &",
    ]

    output = run_command("--seed 1818", input: script.join("\n")).stdout
    expect output.contains("from c: complete") and output.contains("from a: incomplete")
  })
}

test "a search after settle is complete, even if a fault had only just ended" with scenarios {
  with_tool(() => {
    fault = each(
      "join b &\nwait 1\ncrash b",               // Its seek is still on the way.
      "isolate c\nwait {each(160..170)}\nheal",  // It's about to be dropped for its silence.
    )

    expect_output(
      ["join a c", fault, "settle", "wait 10", "range * *"],
      ["settled", "range * * from a: complete", "  match a", "  match c"],
    )
  })
}

test "settle doesn't end just before a lease does" with scenarios {
  with_tool(
    () => expect_output(
      ["join a", "loss 100", "wait 190", "loss 0", "settle", "wait 30", "range * *"],
      ["settled", "range * * from a: complete", "  match a"],
    )
  )
}

test "a fault that never ends doesn't hold the script up" with scenarios {
  with_tool(
    () => expect_output(
      ["join ann", "loss 100", "join bob", "settle", "loss 0", "delay 9", "settle"],
      ["still joining", "not settled", "settled"],
    )
  )
}

test "join and settle give up after 5000 ticks, and join lists who's left" with scenarios {
  with_tool(() => {
    expect run_command("", input: "join a\nloss 100\njoin c b\nsettle\n") == success("""
      still joining after 5000 ticks: c b
      not settled after 5000 ticks
      """)
  })
}

test "show lists each peer's pointers by level" with scenarios {
  with_tool(() => {
    lines = run_command("", input: "join b a c\nshow").stdout.lines().map(line => "{line}")
    expect lines.filter(line => line.starts_with("  level 0"))
      == ["  level 0: a -> b", "  level 0: a <- b -> c", "  level 0: b <- c"]
    expect run_command("", input: "join a\nshow a").stdout == "peer a, bits 1\n  level 0: a\n"
  })
}

test "the seed decides the whole run" with scenarios {
  with_tool(() => {
    input = "loss 20\n{join_eight}\ncrash dan\nrange * *\nshow"
    first = run_command("--seed 7", input: input)
    expect run_command("--seed 7", input: input) == first
    expect run_command("--seed 8", input: input) != first
  })
}

test "a mistake in the script exits with 1" with scenarios {
  with_tool(() => {
    expect run_command("", input: "join a\nshow\nloss")
      == refusal("line 3: expected loss PERCENT, from 0 to 100")
    for option in ["within 0", "first 0"] {
      expect run_command("", input: "join a\nrange * *\nrange * * {option}\n") == refusal(
        "line 3: expected range LOW HIGH [first COUNT] [from NAME] [within TICKS] [&], with COUNT and TICKS from 1 to 1000000000"
      )
    }

    expect run_command("", input: "join a\nrange * *\nrange b a\n")
      == refusal("line 3: b comes after a")
    expect run_command("", input: "join a\njoin b a") == refusal("line 2: a is already running")
    expect run_command("", input: "\n".repeat(999) + "show a")
      == refusal("line 1000: a isn't running")
    expect run_command("", input: "range a b") == refusal("line 1: no peer is running")
    for line in ["crash b", "isolate a b", "show b", "nearest a from b"] {
      expect run_command("", input: "join a\n{line}") == refusal("line 2: b isn't running")
    }
  })
}

test "a search that's under way is printed before a mistake is reported" with scenarios {
  with_tool(() => {
    (script, stdout, message) = each(
      (
        "join a b\nloss 100\nrange * * within 50 &\ncrash zz",
        "range * * from a: incomplete after 50 ticks\n  match a\n  unsearched [b, *)\n",
        "line 4: zz isn't running",
      ),
      (
        "delay 1\njoin a b\nwait 400\nloss 100\nrange * * within 100 &\ncrash zz\nloss 0\nrange a a",
        "range * * from a: incomplete after 100 ticks\n  match a\n  unsearched [b, *)\n",
        "line 6: zz isn't running",
      ),
      (
        "delay 1\njoin a b\nwait 400\nrange * * &\ncrash a zz",
        "range * * from a: complete after 2 ticks\n  match a\n  match b\n",
        "line 5: zz isn't running",
      ),
      (
        "delay 1\njoin a c\nwait 400\nnearest b &\njoin b a",
        "nearest b from a: complete after 2 ticks\n  below a\n  above c\n",
        "line 5: a is already running",
      ),
    )

    expect run_command("", input: script) == CommandResult { ..refusal(message), stdout }
  })
}

test "a script that a mistake stops prints just what its earlier lines would alone" (steps: Steps)
    with scenarios {
  with_tool(() => {
    var sketch = Sketch {}
    for at, step in steps {
      if not sketch.allows(step) {
        // One more search makes sure that some are under way.
        earlier = sketch.lines + if sketch.running.is_empty() { [] } else { ["range * * &"] }
        alone = run_command("", input: earlier.join("\n"))
        expect alone.exit_code == 0

        whole = earlier + steps[at..].map(later => later.line())
        stopped = run_command("", input: whole.join("\n"))
        expect stopped.stdout == alone.stdout
        expect stopped.exit_code == 1
        expect stopped.stderr.starts_with("skipgraph: line {earlier.size + 1}: ")
      }

      sketch.add(step)
    }
  })
}

test "a carriage return ends a line, and counts once with a line feed after it" with scenarios {
  with_tool(() => {
    start = "range * * from a: complete after 2 ticks\n  match a\n"
    expect run_command("", input: "# two peers\rdelay 1\rjoin a b\rwait 400\rrange * *\r")
      == CommandResult { stdout: "{start}  match b\n" }
    expect run_command("", input: "delay 1\r\njoin a\u{c}b# #c\rwait 400\nrange * *")
      == CommandResult { stdout: "{start}  match b#\n" }
    expect run_command("", input: "join a\r\n\rrange * *\ncrash zz\r") == CommandResult {
      ..refusal("line 4: zz isn't running"),
      stdout: "range * * from a: complete after 0 ticks\n  match a\n",
    }
  })
}

test "every number that's printed is in plain digits" (steps: Steps) with scenarios {
  with_tool(() => {
    var sketch = Sketch {}
    sketch.add(:loss(100))  // Now whatever waits takes as long as it may.
    for step in steps { sketch.add(step) }
    result = run_command("", input: sketch.lines.join("\n"))
    expect result.exit_code == 0

    // No name in a sketch has a digit. A level's number has a colon after it.
    for word in result.stdout.words().filter(word => word.bytes.any(byte => byte.is_digit())) {
      expect word.trim_suffix(":").trim_chars(ascii_set("0123456789")) == ""
    }
  })
}

test "the script comes from a file or from standard input" with scenarios {
  with_tool(() => {
    expect run_command("in").stdout == "range * * from a: complete after 0 ticks\n  match a\n"
    expect run_command("-", input: "") == CommandResult {}
    expect run_command("x")
      == CommandResult { exit_code: 2, stderr: "skipgraph: \"x\": no such file or folder\n" }
    expect run_command("in --seed x").exit_code == 2
  })
}

test "standard input doesn't stand in for a missing file" with scenarios {
  with_tool(() => {
    stderr = "skipgraph: \"missing.txt\": no such file or folder\n"
    expect run_command("missing.txt", input: "join a\nrange * *\n")
      == CommandResult { exit_code: 2, stderr }
  })
}

test "a reader that goes away ends the tool with 141" with scenarios {
  with_tool(() => {
    process = start_command("in")
    process.close_output()
    expect process.wait_for_exit(1m) == 141
  })
}
