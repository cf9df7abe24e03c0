// The command: reads a column's description, and prints its equilibrium and any comparison.
import cli
import io
import system
import ./experiment
import ./input
import ./report { Report }
import ./steam

// Solves for the temperatures at which sunlight, infrared radiation and convection balance in a
// column of air. If the input has a `model`, compares it with that reference, and exits with 4 if
// it differs. The reference may be one of several equilibria, or one that a real column would
// oscillate around, so a sound model can differ from it.
data Options {
  file: cli.File?,  // the column, in JSON (standard input if it's left out)
  json: Bool,       // print JSON at full precision, in place of tables
}

Options is cli.Cli { file as "FILE" }

const program = "column-equilibrium"

const no_equilibrium: u8 = 1
const bad_input: u8 = 2
const output_lost: u8 = 3
const model_differs: u8 = 4

fn report_error(exit_code: u8, message: Str) -> u8 {
  io.report(exit_code, "{system.unquoted_line("{program}: {message}")}")
}

fn warn_of_steam(layer: Int) {
  message = "{program}: warning: humidity makes pure steam in layer {layer + 1}"
  Log.line("{system.unquoted_line(message)}")
}

fn main() -> u8 {
  // No profile is printed unless every column reached equilibrium.
  claim before io.with_stdout(_) { experiment.run returned _ }
  claim never uses Stdout except [io.with_stdout, cli.read, cli.report]  // cli prints the help.

  // The column that's solved is the one that was read, and what's printed is its report.
  claim before experiment.run(given) { last input.parse returned read and identical(read, given) }
  claim if result == 0 or result == 4 {
    every experiment.run(_) returned results {
      io.printed() == Report(results).json().bytes or io.printed() == Report(results).tables().bytes
    }
  }

  // A script can tell from the exit code that there was no equilibrium.
  claim (result == 1) == (experiment.run failed experiment.Unsolved)

  // Unless it printed the help, a run that exits with 0 has solved the column.
  claim if result == 0 and cli.report never called { experiment.run returned _ }

  // Unless output was lost, a solved run exits with 4 if its model differs, and otherwise with 0.
  claim if result == 4 { experiment.run returned _ }
  claim if result != 3 {
    every experiment.run(_) returned results {
      result
        == if Report(results).comparison is some(compared) and not compared.agrees { 4 } else { 0 }
    }
  }

  // A printed report gets a warning just when it has pure steam, and no other run gets one.
  claim before warn_of_steam(layer) {
    io.with_stdout returned _
      and last experiment.run returned results
      and steam.highest_layer(results) == some(layer)
  }

  claim if result != 3 {
    every experiment.run(_) returned results {
      warn_of_steam.calls.size == if steam.highest_layer(results) is none { 0 } else { 1 }
    }
  }

  options = cli.read<Options>(program) catch e { return cli.report(e) }
  source = io.reader_or_stdin(options.file?.path()).read_all() catch e {
    return report_error(bad_input, "{e}")
  }

  results = experiment.run(input.parse(source)) catch e {
    return match e {
      input.Invalid(invalid) => report_error(bad_input, invalid.message)
      experiment.Unsolved(unsolved) => report_error(no_equilibrium, unsolved.message)
    }
  }

  report = Report(results)
  output = if options.json { report.json() } else { report.tables() }
  io.with_stdout(add => add(output)) catch e {
    return report_error(output_lost, "the output is incomplete: {e}")
  }

  if steam.highest_layer(results) is some(layer) { warn_of_steam(layer) }
  if report.comparison is some(compared) and not compared.agrees { model_differs } else { 0 }
}
