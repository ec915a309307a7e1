// The seatrace command, which runs the library on a coach's results file.
import cli
import io
import seat_race { Analysis, InvalidPick, Tolerance }
import system
import seat_race/results_file
import ./report
import ./worst { LoopCount }

// Ranks rowers from seat races. FILE is CSV, with the columns session, race, distance, boat, time
// and crew, or - for standard input.
data Options {
  // seconds per 1000 m that a comparison may be off
  tolerance: Tolerance = seat_race.default_tolerance,
  worst: LoopCount?,  // have report print just the N worst loops, worst first
  command: Command,
} where worst is none or command is :report(_), "--worst is only for report"

type Command =
  | report(file: cli.FileOrDash)  // print the standings, contradictions and comparisons
  | compare(file: cli.FileOrDash, rower: Text, rival: Text)  // estimate the margin between two
  | pick(file: cli.FileOrDash, seats: Int, rower: List<Text>)  // say who has earned a seat

Options is cli.Cli {
  tolerance as "-t --tolerance SECONDS", worst as "--worst N", command as "COMMAND"
}

type Failure = bad_results(Text) | bad_request(Text) | read_failed(Text) | write_failed(Text)

fn analyze_file(file: cli.FileOrDash, tolerance: Tolerance) -> Analysis {
  bytes = io.reader_or_stdin(file.path()).read_all() catch e { fail Failure.read_failed("{e}") }
  text = bytes.utf8() else fail Failure.bad_results("the file isn't UTF-8: save it as CSV UTF-8")
  races = results_file.parse(text) catch e { fail Failure.bad_results("{e}") }
  seat_race.analyze(races, tolerance) catch _ { panic("rows with one id are read as one race") }
}

// `compare` refuses an unknown name in the same words as the library's `pick` does.
fn find_rower(analysis: Analysis, typed: Str) -> Text {
  results_file.find_name(analysis.rowers(), typed)
    else fail Failure.bad_request("{InvalidPick.unknown_rower(typed)}")
}

fn compare(analysis: Analysis, typed_rower: Str, typed_rival: Str) -> Text {
  rower = find_rower(analysis, typed_rower)
  rival = find_rower(analysis, typed_rival)
  if rower == rival { fail Failure.bad_request("name two different rowers") }
  report.compare(analysis, rower, rival)
}

fn pick(analysis: Analysis, seats: Int, typed: [Text]) -> Text {
  candidates = typed.map(name => find_rower(analysis, name))
  chosen = analysis.pick(seats, candidates) catch e { fail Failure.bad_request("{e}") }
  report.pick(analysis, chosen)
}

fn run(options: Options) {
  output = match options.command {
    :report(file) => report.full(analyze_file(file, options.tolerance), options.worst)
    :compare(file, rower, rival) => compare(analyze_file(file, options.tolerance), rower, rival)
    :pick(file, seats, rowers) => pick(analyze_file(file, options.tolerance), seats, rowers)
  }

  io.with_stdout(add => add(output)) catch e {
    fail Failure.write_failed("the output is incomplete: {e.text()}")
  }
}

fn report_error(exit_code: u8, message: Str) -> u8 {
  io.report(exit_code, "seatrace: {system.unquoted_line(message)}")
}

fn main() -> u8 {
  options = cli.read<Options>("seatrace") catch e { return cli.report(e) }
  run(options) catch failure {
    return match failure {
      :bad_results(message) => report_error(1, message)
      :bad_request(message) | :read_failed(message) => report_error(2, message)
      :write_failed(message) => report_error(3, message)
    }
  }

  0
}
