// collar [--deployments FILE] [--no-duplicates] LAYOUT [RECEPTIONS...]
import cli
import io
import system
import ./deployments { Deployments }
import ./deployments_file { DeploymentsError }
import ./layout { Layout }
import ./notation
import ./report
import ./statement { LayoutError }

// Decodes collar messages into tracks. LAYOUT describes the messages, and each line of RECEPTIONS
// (or of standard input) is one received copy, in hex. The tracks go to standard output as CSV, and
// the account of what couldn't be recovered goes to standard error.
data Options {
  layout: cli.File,
  receptions: List<cli.FileOrDash>,
  deployments: cli.File?,  // a CSV file that says which animal wore each collar, and when
  no_duplicates: Bool,     // keep just one position for each animal and time
}

Options is cli.Cli {
  layout as "LAYOUT", receptions as "RECEPTIONS", deployments as "--deployments FILE"
}

fn read_layout(file: cli.File) -> Layout { notation.parse(io.read_text(file.path())) }

fn read_lines(files: [cli.FileOrDash]) -> List<List<u8>> {
  var lines = List<List<u8>>()
  if files.is_empty() { io.stdin().each_line(line => add_lines(edit lines, line)) }
  for file in files {
    io.reader_or_stdin(file.path()).each_line(line => add_lines(edit lines, line))
  }

  lines
}

// A carriage return by itself ends a line too.
fn add_lines(edit lines: List<List<u8>>, text: [u8]) {
  for line in text.split('\r') { lines.push(line) }
}

// Prints the message on standard error, with any control characters escaped, and returns the code.
fn report_error(exit_code: u8, message: Str) -> u8 {
  io.report(exit_code, "collar: {system.unquoted_line(message)}")
}

fn main() -> u8 {
  options = cli.read<Options>("collar") catch e { return cli.report(e) }
  declared = read_layout(options.layout) catch e {
    return match e {
      io.Error(reason) => report_error(2, "{reason}")
      LayoutError(mistake) => {
        line = if mistake.line is some(number) { ":{number}" } else { "" }
        report_error(2, "{options.layout.text()}{line}: {mistake.message}")
      }
    }
  }

  var worn: Deployments? = none
  if options.deployments is some(file) {
    worn = deployments_file.parse(io.read(file.path())) catch e {
      return match e {
        io.Error(reason) => report_error(2, "{reason}")
        DeploymentsError(mistake) =>
          report_error(2, "{file.text()}:{mistake.line}: {mistake.message}")
      }
    }
  }

  lines = read_lines(options.receptions) catch e { return report_error(2, "{e}") }
  made = report.make(declared, lines, worn, options.no_duplicates)
  io.write_stdout(made.track) catch e { return report_error(3, "the track is incomplete: {e}") }

  // The account is part of the result, so losing it is a failure too.
  if Stderr.write(made.account) is not :done { return 3 }
  if made.has_unreadable_lines { 1 } else { 0 }
}
