// slabcheck [FILE] [--map-size N]
import cli
import io
import system
import ./assessment { Assessment }
import ./carrying
import ./floor { Floor }
import ./job
import ./report
import ./stress_map { MapSize }

// Checks a warehouse floor under racks and a forklift, and finds each rack's allowable levels.
//
// Exits with 0 if every rack can have the levels that were asked for, 1 if not, and 2 if the job is
// refused.
data Options {
  file: cli.File?,         // the job, in JSON (default: standard input)
  map_size: MapSize = 90,  // characters along the stress map's longer side
}

Options is cli.Cli { file as "FILE" }

table Outcome | exit_code: u8 {
  all_allowed | 0
  limited     | 1
  refused     | 2
  output_lost | 3
}

fn read_input(file: cli.File?) -> List<u8> { io.reader_or_stdin(file?.path()).read_all() }

fn stop(outcome: Outcome, message: Str) -> u8 {
  io.report(outcome.exit_code, "slabcheck: {system.unquoted_line(message)}")
}

fn main() -> u8 {
  // The report is of the job that was read, and of that floor's own assessment.
  claim before report.write(reported, assessed, _) {
    last job.parse returned entered
      and identical(reported.job, entered)
      and identical(assessed, Assessment(reported))
  }

  // Once there's a report, it only exits with 0 if the floor carries all that was asked for.
  claim if result == 0 {
    every report.write(reported, _, _) returned _ {
      carrying.carries(reported, reported.job.wanted_levels())
    }
  }

  options = cli.read<Options>("slabcheck") catch e { return cli.report(e) }
  input = read_input(options.file) catch e { return stop(:refused, "{e}") }
  text = input.utf8() else return stop(:refused, "the job isn't UTF-8 text")
  floor = Floor(job.parse(text)) catch e { return stop(:refused, e.reason) }
  assessment = Assessment(floor)
  io.with_stdout(print => print(report.write(floor, assessment, options.map_size))) catch e {
    return stop(:output_lost, "the report is incomplete: {e}")
  }

  outcome: Outcome = if assessment.allows_all(floor) { :all_allowed } else { :limited }
  outcome.exit_code
}
