// reach HISTORY PACKAGES [--goal READERS [--times N]] [--up-to N] [--exact]
// reach HISTORY [PACKAGES] --card CARD --goal READERS [--times N] [--most N] [--up-to N] [--exact]
//
// Exits with 1 if no package meets the goal, 2 for bad input, and 3 if output was lost.
import big { Integer }
import cli
import io
import system
import ./card { Card, Most, max_mixes }
import ./findings { BestMix, Findings }
import ./goal { Goal, Target, Times }
import ./history { History }
import ./input { Mistake }
import ./packages { Package }
import ./report { Figures, report }
import ./search { best_mix }

type UpTo = Integer where it.sign() > 0, "must be at least 1"

// Works out how many different readers will see a sponsor, and how often.
data Options {
  history: cli.File,  // CSV: reader, then each issue as 1 (opened), 0 (not opened) or - (not sent)
  packages: cli.File?,  // CSV: package,price,placements, with rows such as Month,400,60% 3x35%
  card: cli.File?,  // CSV: slot,price,chance,available, to find the best mix of those slots
  goal: Target?,  // find the cheapest package that reaches this many readers, such as 500 or 40%
  times: Times?,  // count toward the goal only those who see the sponsor at least N times
  most: Most?,  // hold a mix to N placements
  up_to: UpTo?,  // end each package's table at the row for N times (at least 1)
  exact: Bool,  // print the readers and odds at each frequency as exact fractions
}
  where times is none or goal is not none, "--times needs --goal",
    card is none or goal is not none, "--card needs --goal",
    most is none or card is not none, "--most needs --card",
    packages is not none or card is not none, "PACKAGES or --card is needed"

Options is cli.Cli {
  history as "HISTORY",
  packages as "PACKAGES",
  card as "--card CARD",
  goal as "--goal READERS",
  times as "--times N",
  most as "--most N",
  up_to as "--up-to N"
}

// Each case holds the message for the user.
type Failure = bad_input(Text) | write_failed(Text)

fn load<T: Owned>(file: cli.File, parse: fn(Str) -> T fails Mistake) -> T {
  text = io.read_text(file.path()) catch e { fail Failure.bad_input("{e.unquoted()}") }
  parse(text) catch mistake {
    place = if mistake.line is some(line) { "{file}, line {line}" } else { "{file}" }
    fail Failure.bad_input("{place}: {mistake.message}")
  }
}

fn load_packages(options: Options, history: History) -> List<Package> {
  file = options.packages else return []
  load(file, text => input.read_packages(text, history.issues, options.card is not none))
}

// Searches the card, if there is one, and lists its best mix after the other packages.
fn add_best_mix(
  edit packages: List<Package>,
  options: Options,
  history: History,
  goal: Goal,
) -> BestMix? {
  file = try options.card
  card = Card(load(file, text => input.read_slots(text)), history.issues, options.most)
  if card.allows_more_than(max_mixes) {
    fail Failure.bad_input(
      "{file}: the card allows more than {max_mixes.with_commas()} mixes, so use --most to allow fewer placements"
    )
  }

  mix = best_mix(history, card, goal) else panic("a card has something available")
  package = card.package_for(mix)
    else fail Failure.bad_input("{file}: the best mix costs more than a package can")
  listed_at = packages.size
  packages.push(package)
  BestMix { card, mix, listed_at }
}

fn work_out(options: Options, history: History) -> Findings {
  var packages = load_packages(options, history)
  target = options.goal else return Findings.without_goal(history, packages)
  goal = Goal { target, times: options.times else 1 }
  mix = add_best_mix(edit packages, options, history, goal)
  Findings.for_goal(history, packages, goal, mix)
}

fn write_report(options: Options, history: History, findings: Findings) {
  figures: Figures = if options.exact { :exact } else { :rounded }
  up_to = options.up_to?.to_int()  // One that's too large for an Int is past every table's end.
  text = report(history, findings, figures, up_to)
  io.with_stdout(print => print(text)) catch e {
    fail Failure.write_failed("the output is incomplete: {e.text()}")
  }
}

fn run(options: Options) -> u8 {
  history = load(options.history, text => input.read_history(text))
  findings = work_out(options, history)
  write_report(options, history, findings)
  if findings.misses_goal() { 1 } else { 0 }
}

fn report_error(exit_code: u8, message: Str) -> u8 {
  io.report(exit_code, "reach: {system.unquoted_line(message)}")
}

fn main() -> u8 {
  options = cli.read<Options>("reach", reject_repeats: true) catch e { return cli.report(e) }
  run(options) catch failure {
    match failure {
      :bad_input(message) => report_error(2, message)
      :write_failed(message) => report_error(3, message)
    }
  }
}
