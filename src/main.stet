// cardmap [FILE]
//
// Reads a member card's design, and prints a card map and each station's read and write list.
import cli
import io
import system
import ./parse { parse }
import ./planner
import ./report
import ./search

// Lays out a member card's fields in blocks and sectors.
data Options {
  file: cli.FileOrDash?,  // the design, which is read from standard input if there's no file
  effort: search.Effort = search.default_effort,  // how long to search
}

Options is cli.Cli { file as "FILE", effort as "--effort N" }

// Exit codes.
const no_layout = 1
const bad_input = 2
const output_lost = 3

fn read_text(file: cli.FileOrDash?) -> Text {
  // Only a comment can have anything but ASCII, so its encoding doesn't matter.
  io.reader_or_stdin(file?.path()).read_all().utf8_lossy()
}

fn main() -> u8 {
  // If no layout is found, the command says so, exits with 1 and prints no map.
  claim after planner.lay_out(_, _) failed _ { report.of_failure called and io.print_error called }
  claim if planner.lay_out failed _ { result == 1 }
  claim before io.with_stdout(_) { planner.lay_out returned _ }
  claim never uses Stdout except [io.with_stdout, cli.read, cli.report]

  options = cli.read<Options>("cardmap") catch e { return cli.report(e) }
  text = read_text(options.file) catch e { return io.report(bad_input, "cardmap: {e}") }
  design = parse(text) catch mistake {
    message = system.unquoted_line(mistake.message)
    return io.report(bad_input, "cardmap: line {mistake.line_number}: {message}")
  }

  layout = planner.lay_out(design, options.effort) catch failure {
    io.print_error("cardmap: {report.of_failure(design, failure)}")
    return no_layout
  }

  io.with_stdout(add => add(report.of_layout(design, layout))) catch e {
    return io.report(output_lost, "cardmap: the output is incomplete: {e}")
  }

  0
}
