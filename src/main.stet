// reach HISTORY PACKAGES [--goal READERS [--times N]] [--exact]
//
// Exits with 1 if no package meets the goal, 2 for bad input, and 3 if output was lost.
import cli
import io
import system
import ./caution { caution_for }
import ./goal { Goal, Target, Times }
import ./input { Mistake }
import ./packages { forecast_offers }
import ./report { Figures, caution_lines, goal_section, report }

// Works out how many different readers will see a sponsor, and how often.
data Options {
  history: cli.File,  // CSV: reader, then each issue as 1 (opened), 0 (not opened) or - (not sent)
  packages: cli.File,  // CSV: package,price,placements, with rows such as Month,400,60% 3x35%
  goal: Target?,  // find the cheapest package that reaches this many readers, such as 500 or 40%
  times: Times?,  // count toward the goal only those who see the sponsor at least N times
  exact: Bool,  // print the readers and odds at each frequency as exact fractions
} where times is none or goal is not none, "--times needs --goal"

Options is cli.Cli {
  history as "HISTORY", packages as "PACKAGES", goal as "--goal READERS", times as "--times N"
}

// Each case holds the message for the user.
type Failure = bad_input(Text) | write_failed(Text)

fn load<T: Owned>(file: cli.File, parse: fn(Str) -> T fails Mistake) -> T {
  text = io.read_text(file.path()) catch e { fail Failure.bad_input("{e.unquoted()}") }
  parse(text) catch mistake {
    place = if mistake.line is some(line) { "{file}, line {line}" } else { "{file}" }
    fail Failure.bad_input("{place}: {mistake.message}")
  }
}

fn run(options: Options) -> u8 {
  history = load(options.history, text => input.read_history(text))
  packages = load(options.packages, text => input.read_packages(text, history.issues))
  offers = forecast_offers(history, packages)
  figures: Figures = if options.exact { :exact } else { :rounded }
  var text = report(history, offers, figures), exit_code: u8 = 0
  if options.goal is some(target) {
    goal = Goal { target, times: options.times else 1 }
    cheapest = goal.find_cheapest(offers)
    text += "\n{goal_section(goal, offers, cheapest)}"
    if cheapest is none { exit_code = 1 }
    if cheapest is some(at) and caution_for(goal, history, offers[at]) is some(readers) {
      text += caution_lines(goal, readers)
    }
  }

  io.with_stdout(print => print(text)) catch e {
    fail Failure.write_failed("the output is incomplete: {e.text()}")
  }

  exit_code
}

fn report_error(exit_code: u8, message: Str) -> u8 {
  io.report(exit_code, "reach: {system.unquoted_line(message)}")
}

fn main() -> u8 {
  options = cli.read<Options>("reach") catch e { return cli.report(e) }
  run(options) catch failure {
    match failure {
      :bad_input(message) => report_error(2, message)
      :write_failed(message) => report_error(3, message)
    }
  }
}
