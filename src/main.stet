// cardmap [--keep MAP] [--grant-unused] [FILE]
//
// Reads a member card's design, and prints a card map and each station's read and write list.
import cli
import io
import ./conflict
import ./conflict_report
import ./failure_report
import ./input
import ./issued { suits_card_line }
import ./layout { Layout }
import ./planner
import ./report
import ./search
import ./warnings

// Lays out a member card's fields in blocks and sectors.
data Options {
  file: cli.FileOrDash?,  // the design, which is read from standard input if there's no file
  effort: search.Effort = search.default_effort,  // how long to search
  keep: cli.File?,  // what was printed for cards that are already issued, whose fields mustn't move
  grant_unused: Bool,  // grant all that a sector's fields allow, even if no transaction uses it
}

Options is cli.Cli {
  file as "FILE", effort as "--effort N", keep as "--keep MAP", grant_unused as "--grant-unused"
}

// Exit codes.
const no_layout = 1
const bad_input = 2
const output_lost = 3

// std/cli takes the last of a repeated option, and can't be told to refuse just one.
fn is_keep_repeated() -> Bool {
  args = Env.args()
  operands_start = args.find_where(arg => arg == "--") else args.size
  args[..operands_start].count(arg => arg == "--keep" or arg.starts_with("--keep=")) > 1
}

fn refuse(problem: input.BadInput) -> u8 { io.report(bad_input, "cardmap: {problem.message}") }

fn main() -> u8 {
  // If no layout is found, the command says so, exits with 1 and prints no map.
  claim after planner.lay_out(_, _, _) failed _ {
    failure_report.of_failure called and io.print_error called
  }

  claim if planner.lay_out failed _ { result == 1 }
  claim before io.with_stdout(_) { planner.lay_out returned _ }

  // With --keep, a map is only printed if it keeps the one that was read.
  claim before report.of_layout(_, _, kept) {
    if kept is some(map) { input.read_map returned map } else { input.read_map never called }
  }

  // A map is never used with another number of fields than its card line's, or for a larger card.
  claim before conflict.find(given, map) { suits_card_line(given.card, map) }
  claim before planner.lay_out(given, _, kept) {
    if kept is some(map) { suits_card_line(given.card, map) }
  }

  // Whatever is granted, each field is printed where it was laid out.
  claim before report.of_layout(_, layout, _) {
    last planner.lay_out returned planned and layout.places == planned.places
  }

  // Unused permissions are granted just if they were asked for.
  claim before report.of_layout(_, _, _) {
    last cli.read<Options> returned asked and asked.grant_unused == (Layout.grant_unused called)
  }

  claim if conflict_report.of_conflicts called { result == 1 and io.with_stdout never called }
  claim never uses Stdout except [io.with_stdout, cli.read, cli.report]

  options = cli.read<Options>("cardmap") catch e { return cli.report(e) }
  if is_keep_repeated() {
    return cli.report(cli.invalid("cardmap", "--keep was given twice"))
  }

  design = input.read_design(options.file) catch e { return refuse(e) }
  issued = options.keep.map(file => input.read_map(file, design.card)) catch e { return refuse(e) }

  if issued is some(map) {
    conflicts = conflict.find(design, map)
    if not conflicts.is_empty() {
      io.print_error("cardmap: {conflict_report.of_conflicts(design, map, conflicts)}")
      return no_layout
    }
  }

  var layout = planner.lay_out(design, options.effort, issued) catch failure {
    io.print_error("cardmap: {failure_report.of_failure(design, failure)}")
    return no_layout
  }

  if options.grant_unused { layout.grant_unused(design) }

  output = report.of_layout(design, layout, issued)
  io.with_stdout(add => add(output)) catch e {
    return io.report(output_lost, "cardmap: the output is incomplete: {e}")
  }

  for warning in warnings.of_layout(design, layout, issued) {
    io.print_error("cardmap: warning: {warning}")
  }

  0
}
