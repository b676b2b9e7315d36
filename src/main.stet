// beewings FILE
//
// This is the only module that reads or writes anything.
import cli
import io
import system
import ./markings
import ./report

// Compares the wing vein shapes of bees from different districts. FILE is a CSV with a row for each
// wing, and the columns wing, colony, district, x1, y1, x2, y2 and so on.
data Options { file: cli.File }

Options is cli.Cli { file as "FILE" }

fn run(options: Options) {
  study = markings.read(io.read_text(options.file.path()))
  io.with_stdout(add => add(report.overview(study)))
}

fn main() -> u8 {
  options = cli.read<Options>("beewings") catch e { return cli.report(e) }
  run(options) catch failure {
    return match failure {
      markings.Problem(problem) =>
        io.report(1, "beewings: line {problem.line}: {system.unquoted_line(problem.message)}")
      io.Error(e) => io.report(2, "beewings: {e}")
    }
  }

  0
}
