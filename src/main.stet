// The command. It exits with 1 if the input has a mistake, with 2 for a wrong option or input that
// can't be read, and with 3 if output was lost.
import cli
import io
import system
import ./input
import ./output { OutputLost }
import ./paper
import ./problem { Rejected }
import ./read_back
import ./retype
import ./songbook

// Turns tunes that are typed as one row for each note into punch strips for the Linnet 20.
data Options {
  back: Bool,       // read printed strips, and type out their tunes
  fit: Bool,        // shift each tune that has no shift line into the key that suits the box best
  file: cli.File?,  // the file to read, in place of standard input
}

Options is cli.Cli { file as "FILE" }

fn run(options: Options) {
  path = options.file?.path()
  if options.back {
    output.print(input.read(read_back.Reader(), path), retype.add_page)
  } else {
    output.print(input.read(songbook.Reader(fits_all: options.fit), path), paper.add_page)
  }
}

fn report_problems(source: Str, rejected: Rejected) -> u8 {
  safe_source = "{system.unquoted_line(source)}"

  // A write for each line would take most of the time, if there are many.
  for batch in rejected.problems.chunks(256) {
    lines =
      batch.map(found => "{safe_source}:{found.line}:{found.column}: {found.reason.message()}")
    io.print_error(lines.join("\n"))
  }

  1
}

fn main() -> u8 {
  options = cli.read<Options>("punchstrip") catch e { return cli.report(e) }
  if options.fit and options.back {
    return cli.report(cli.invalid("punchstrip", "--fit can't be used with --back"))
  }

  source = if options.file is some(file) { file.text() } else { "<stdin>" }
  run(options) catch failure {
    return match failure {
      Rejected(rejected) => report_problems(source, rejected)
      io.Error(cause) => io.report(2, "punchstrip: {cause}")
      OutputLost(lost) => io.report(3, "punchstrip: the output is incomplete: {lost.cause}")
    }
  }

  0
}
