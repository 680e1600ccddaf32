// The command, which invents scenarios and runs them through the simulated network.
import cli
import io
import system
import ./bulletin { Bulletin }
import ./invent
import ./network { Network }
import ./parser

// Simulates fishing boats that carry each other's news ashore, and says who is overdue.
type Command =
  | run(Run)        // simulate a scenario, and print its bulletins
  | invent(Invent)  // print a new scenario

data Run {
  file: cli.File?,  // the scenario, or else standard input
  rows: Bool,       // list each area row by row, in place of its map
  truth: Bool,      // also say where the boats really are
}

data Invent {
  seed: Int = 1,          // the same seed gives the same scenario
  boats: Size = 12,       // how many boats go out each day
  days: invent.Days = 1,  // how many days they fish
}

Command is cli.Cli
Run is cli.Cli { file as "FILE" }

fn run(options: Run) {
  input = io.reader_or_stdin(options.file?.path()).read_all()
  story = parser.parse(input)
  var network = Network(story)
  for now in story.bulletins.sorted() {
    network.run_through(now)
    edition = Bulletin { story, now, lists_rows: options.rows, shows_truth: options.truth }
    print(edition.write(network.stations, network.runners))
  }
}

fn print(text: Str) { io.with_stdout(add => add(text)) }

fn main() -> u8 {
  command = cli.read<Command>("lastnews") catch e { return cli.report(e) }
  {
    match command {
      :run(options) => run(options)
      :invent(Invent { seed, boats, days }) => print(invent.scenario_text(seed, boats, days))
    }
  } catch e {
    return match e {
      parser.Invalid(invalid) => {
        io.report(1, "lastnews: line {invalid.line_number}: {system.unquoted_line(invalid.reason)}")
      }
      io.Error(reason) => io.report(2, "lastnews: {reason}")
    }
  }

  0
}
