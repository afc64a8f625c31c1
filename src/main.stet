// The loan-record command. README.md describes it.
import cli
import io
import system
import ./inventor { invent }
import ./parser
import ./report { report }
import ./simulator
import ./tracing { trace_line }

// Simulates museums that share a loan record, and the referee who closes it.
type Command =
  | run(scenario: cli.FileOrDash, RunOptions)  // play a scenario, and print the final record
  | invent(seed: Int)                          // print a random scenario

data RunOptions {
  seed: Int = 0,  // chooses the network's delays
  trace: Bool,    // first print every step of every node
}

Command is cli.Cli
RunOptions is cli.Cli { seed as "--seed N" }

fn run(path: Path?, options: RunOptions) {
  text = io.reader_or_stdin(path).read_all().into_text()
    else fail parser.Mistake { line: none, message: "the scenario isn't UTF-8" }
  scenario = parser.parse(text)
  io.with_stdout(add => {
    outcome = simulator.run(scenario, options.seed, step => {
      if options.trace and trace_line(scenario, step) is some(line) { add(line) }
    })

    if options.trace { add("\n") }
    add(report(scenario, outcome))
  })
}

fn complain(message: Str) -> u8 { io.report(2, "loan-record: {system.unquoted_line(message)}") }

fn main() -> u8 {
  command = cli.read<Command>("loan-record") catch e { return cli.report(e) }
  match command {
    :run(file, options) => run(file.path(), options) catch e {
      return match e {
        parser.Mistake(mistake) => complain("{mistake}")
        io.Error(error) => complain("{error}")
      }
    }
    :invent(seed) => io.with_stdout(add => add(invent(seed))) catch e { return complain("{e}") }
  }

  0
}
