// skipgraph [SCRIPT] [--seed N]
import cli
import io
import system
import ./runner { Runner }
import ./script { Mistake }

// Runs a script of joins, faults and searches on a simulated skip graph.
data Options {
  script: cli.FileOrDash?,  // read from standard input if there's none
  seed: Int = 1,            // decides the peers' bits, and which messages are late or lost
}

Options is cli.Cli { script as "SCRIPT", seed as "--seed N" }

fn run(text: [u8], seed: Int) {
  lines = script.parse(text)
  var runner = Runner.new(seed)
  for line in lines {
    runner.run(line) catch mistake {
      finish(edit runner)
      fail mistake
    }

    print(runner.take_output())
  }

  finish(edit runner)
}

fn finish(edit runner: Runner) {
  runner.finish()
  print(runner.take_output())
}

fn print(output: Str) {
  if not output.is_empty() { io.write_stdout(output) }
}

fn main() -> u8 {
  options = cli.read<Options>("skipgraph") catch e { return cli.report(e) }
  text = io.reader_or_stdin(options.script?.path()).read_all() catch e {
    return io.report(2, "skipgraph: {e}")
  }

  run(text, options.seed) catch e {
    return match e {
      Mistake(mistake) => {
        message = system.unquoted_line(mistake.message)
        io.report(1, "skipgraph: line {mistake.line_number}: {message}")
      }
      io.Error { reason: :closed, .. } => 141  // As if by SIGPIPE, which is usual after `| head`.
      io.Error(reason) => io.report(3, "skipgraph: output was lost: {reason}")
    }
  }

  0
}
