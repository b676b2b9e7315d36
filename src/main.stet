// beewings [OPTIONS] FILE
//
// This is the only module that reads or writes anything.
import cli
import file_changes
import file_details
import io
import system
import ./analysis { Analysis }
import ./export
import ./headers { ZoneColumn }
import ./markings { Problem }
import ./overwrite_check
import ./picture
import ./remarks { Remark, Warning }
import ./report
import ./shuffles { Plan, ShuffleCount }
import ./study { Study }

// Compares the wing vein shapes of bees from different districts. FILE is a CSV with a row for each
// wing, and the columns wing, colony, district, x1, y1, x2, y2 and so on.
data Options {
  file: cli.File,
  zones: ZoneColumn?,             // also compare the zones of districts that this column gives
  picture: cli.File?,             // draw the average wings, differences and mistakes, as an SVG
  distances: cli.File?,           // save the distance between every pair of wings, as a CSV
  skip_flagged: Bool,             // leave out the wings that have a likely marking mistake
  shuffles: ShuffleCount = 9999,  // how many times to shuffle the district labels
  seed: Int = 1,                  // another number gives other shuffles
}

Options is cli.Cli { file as "FILE", zones as "--zones COLUMN" }

// Only `run` may write a file.
claim never uses files except [files.read, run]

type Clash { message: LogLine }

fn keep_apart(output: cli.File?, other: cli.File?, message: LogLine) {
  if output is some(a) and other is some(b) and io.is_same_file(a.path(), b.path()) {
    fail Clash { message }
  }
}

// Markings may come through a pipe, which doesn't tell their file, or be another season's.
fn spare_markings(options: Options) {
  claim if succeeds and options.picture is some(out) { holds_markings(out.path()) returned false }
  claim if succeeds and options.distances is some(out) { holds_markings(out.path()) returned false }

  if options.picture is some(out) and holds_markings(out.path()) {
    fail Clash { message: "--picture would overwrite a file of markings" }
  }

  if options.distances is some(out) and holds_markings(out.path()) {
    fail Clash { message: "--distances would overwrite a file of markings" }
  }
}

// This reads little more than the header, since old distances may take gigabytes.
fn holds_markings(path: Path) -> Bool {
  if not (io.stat(path) is some(found) and found.kind == :file) { return false }
  file = io.open(path)
  var size = 1 << 16
  loop {
    var start = List.filled(size, u8(0))
    count = file.read_at(0, edit start)
    if overwrite_check.has_markings(start[..count], count < size) is some(answer) { return answer }
    size *= 2
  }
}

// A plain file is saved all or nothing either way, but a `Writer` lets other cores work meanwhile.
fn save_distances(study: Study, path: Path) {
  if is_plain_file_or_missing(path) {
    file_changes.save_by_writer(path, f: (edit file) => {
      export.write_distances_ahead(study, bytes => file.add(bytes))
    })
  } else {
    io.save_or_print(path, add => export.write_distances(study, add))
  }
}

fn is_plain_file_or_missing(path: Path) -> Bool {
  found = file_details.metadata(path, follow: false) catch _ { return false }
  found is not some(file) or file.kind == :file
}

fn run(options: Options) {
  // Wings are only skipped on request, and a run that succeeds prints the report that lists them.
  claim before Analysis.of(wings, _, skip_flagged) {
    skip_flagged == options.skip_flagged
      and any markings.read(_, _, _) returned found { identical(found, wings) }
  }

  claim if succeeds {
    any Analysis.of(_, _, _) returned analysis { print_report(analysis) returned _ }
  }

  // A run that succeeds also warns of the wings in remarks.
  claim if succeeds {
    any read_markings(_) returned (wings, found) {
      warn_of_wings(found, wings.junction_count) called
    }
  }

  // A file is only written once it's been found not to be the markings.
  claim before io.save_or_print(out, _) {
    out is some(path) and io.is_same_file(path, options.file.path()) returned false
  }

  claim before file_changes.save_by_writer(path) {
    io.is_same_file(path, options.file.path()) returned false
  }

  // Nor is either output written until both have been found to hold no markings.
  claim before io.save_or_print(out, _) {
    spare_markings(options) returned _ and out is some(path) and holds_markings(path) returned false
  }

  claim before file_changes.save_by_writer(path) {
    spare_markings(options) returned _ and holds_markings(path) returned false
  }

  claim never uses files except [
    files.read,
    io.save_or_print,
    file_changes.save_by_writer,
    file_changes.Writer.add,
  ]

  keep_apart(options.picture, options.file, "--picture would overwrite the markings")
  keep_apart(options.distances, options.file, "--distances would overwrite the markings")
  spare_markings(options)
  (sampled, passed_over) = read_markings(options)
  plan = Plan { shuffles: options.shuffles, seed: options.seed }
  analysis = Analysis.of(sampled, plan, options.skip_flagged)

  // What was piped in may have been saved meanwhile.
  spare_markings(options)
  if options.distances is some(out) { save_distances(analysis.study, out.path()) }

  if options.picture is some(out) {
    // Two names can only be compared once their file exists.
    keep_apart(out, options.distances, "--picture would overwrite the distances")
    io.save_or_print(out.path(), add => add(picture.svg(analysis)))
  }

  print_report(analysis)
  warn_of_wings(passed_over, sampled.junction_count)
}

fn read_markings(options: Options) -> (Study, List<Remark>) {
  (bytes, passed_over) = remarks.take_out(io.read(options.file.path()))
  (markings.read(markings.as_text(bytes), options.zones, passed_over), passed_over)
}

// This isn't part of the report, which no remark may change.
fn warn_of_wings(passed_over: [Remark], junction_count: Size) {
  warn(remarks.wing_warnings(passed_over, junction_count))
}

fn warn(warnings: [Warning]) {
  for warning in warnings {
    message = "this looks like {warning.likeness.words}, but was left out as a remark"
    io.print_error("beewings: line {warning.line}: {message}")
  }
}

fn refuse(problem: Problem) -> u8 {
  code = io.report(1, "beewings: line {problem.line}: {system.unquoted_line(problem.message)}")
  warn(problem.warnings)
  code
}

fn print_report(analysis: Analysis) {
  claim if succeeds { io.printed() == report.text(analysis) }

  io.with_stdout(add => add(report.text(analysis)))
}

fn main() -> u8 {
  options = cli.read<Options>("beewings") catch e { return cli.report(e) }
  run(options) catch failure {
    return match failure {
      Problem(problem) => refuse(problem)
      Clash(clash) => cli.report(cli.invalid("beewings", clash.message))
      io.Error(e) => io.report(2, "beewings: {e}")
    }
  }

  0
}
