// reach HISTORY PACKAGES
import cli
import io
import system
import ./input { Mistake }
import ./packages { forecast_offers }
import ./report { report }

// Works out how many different readers will see a sponsor, and how often.
data Options {
  history: cli.File,   // CSV: reader, then each issue as 1 (opened), 0 (not opened) or - (not sent)
  packages: cli.File,  // CSV: package,price,placements, with rows such as Month,400,60% 3x35%
}

Options is cli.Cli { history as "HISTORY", packages as "PACKAGES" }

// Each case holds the message for the user.
type Failure = bad_input(Text) | write_failed(Text)

fn load<T: Owned>(file: cli.File, parse: fn(Str) -> T fails Mistake) -> T {
  text = io.read_text(file.path()) catch e { fail Failure.bad_input("{e.unquoted()}") }
  parse(text) catch mistake {
    place = if mistake.line is some(line) { "{file}, line {line}" } else { "{file}" }
    fail Failure.bad_input("{place}: {mistake.message}")
  }
}

fn run(options: Options) -> u8 {
  history = load(options.history, text => input.read_history(text))
  packages = load(options.packages, text => input.read_packages(text, history.issues))
  text = report(history, forecast_offers(history, packages))
  io.with_stdout(print => print(text)) catch e {
    fail Failure.write_failed("the output is incomplete: {e.text()}")
  }

  0
}

fn report_error(exit_code: u8, message: Str) -> u8 {
  io.report(exit_code, "reach: {system.unquoted_line(message)}")
}

fn main() -> u8 {
  options = cli.read<Options>("reach") catch e { return cli.report(e) }
  run(options) catch failure {
    match failure {
      :bad_input(message) => report_error(2, message)
      :write_failed(message) => report_error(3, message)
    }
  }
}
