// plants-to-save STUDY [--trials N] [--seed N] [--by-trait]
//
// Exits with 1 for a mistake in the study, with 2 for a wrong option or a file that can't be read,
// and with 3 if output was lost. Finding that no planting meets the target isn't a failure.
import cli
import io
import system
import ./advice
import ./plan { Count }
import ./report
import ./study_file
import ./trials { Sampling }

// Finds how many plants each grower should save seed from, by breeding simulated seed stocks.
data Options {
  study: cli.FileOrDash,  // the study's file, or - for standard input
  trials: Count = 2000,   // how many trials to run of each planting
  seed: Int = 1,          // the same seed gives the same report
  by_trait: Bool,         // also show how often each trait was lost
}

Options is cli.Cli { study as "STUDY" }

fn report_error(exit_code: u8, message: Str) -> u8 {
  io.report(exit_code, "plants-to-save: {system.unquoted_line(message)}")
}

fn main() -> u8 {
  // The report is of the findings for the study that was read, with the options that were given.
  claim before io.write_stdout(printed) {
    any cli.read<Options>(_, _, _, _, _) returned options {
      any study_file.parse(_) returned study {
        sampling = Sampling { trials: options.trials, seed: options.seed }
        printed == report.render(study, sampling, advice.compare(study, sampling), options.by_trait)
      }
    }
  }

  claim io.write_stdout.calls.size <= 1
  claim never uses Stdout except [io.write_stdout, cli.read, cli.report]
  claim if result == 0 { io.write_stdout returned _ or cli.report called }

  options = cli.read<Options>("plants-to-save") catch e { return cli.report(e) }
  bytes = io.reader_or_stdin(options.study.path()).read_all() catch e {
    return report_error(2, "{e}")
  }

  text = bytes.utf8() else return report_error(1, "the study isn't UTF-8 text")
  study = study_file.parse(text) catch mistake {
    place = if mistake.line is some(line) { "line {line}: " } else { "" }
    return report_error(1, place + mistake.message)
  }

  sampling = Sampling { trials: options.trials, seed: options.seed }
  findings = advice.compare(study, sampling)
  io.write_stdout(report.render(study, sampling, findings, options.by_trait)) catch e {
    return report_error(3, "the report is incomplete: {e}")
  }

  0
}
