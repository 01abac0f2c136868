// The proofs stop at the figures. These tests check that each is printed in its place and rounded
// the right way, by working out the whole output from the formula.
import big { Integer }
import server/scenarios { CommandResult }
import ./command { run_on, with_tool, without_layout }
import ./formula { plus }
import ./fraction { Fraction }
import ./percent { Percent }
import ./readers { Reader, Readers, readers_of, weeks }

type Cents = Int where 150 <= it <= 152  // So few prices make ties common.
type Placements = List<Percent> where 1 <= it.size <= 5
data Deal { cents: Cents, chances: Placements }
type Deals = List<Deal> where 1 <= it.size <= 4
type Share = Int where 0 <= it <= 100
type GoalTimes = Int where 1 <= it <= 3
type LastRow = Int where 1 <= it <= 6

fn history_file(readers: [Reader]) -> Text {
  var text = "reader,{List.filled_by(weeks, week => "week {week}").join(",")}\n"
  for id, reader in readers {
    text += "{id},{reader.marks(weeks).map(mark => mark.symbol).join(",")}\n"
  }

  text
}

fn package_rows(deals: [Deal]) -> Text {
  var text = ""
  for at, deal in deals {
    text += "P{at},{places(deal.cents)},{deal.chances.map(chance => "{chance.text()}%").join(" ")}\n"
  }

  text
}

fn places(hundredths: Int) -> Text { "{hundredths / 100}.{(hundredths % 100).zero_pad(2)}" }

fn quotient(dividend: Integer, divisor: Integer) -> Integer {
  (dividend.div_rem_floor(divisor) else panic("the divisor is zero")).quotient
}

// Returns `figure * times / over`, rounded down.
fn scaled(figure: Fraction, times: Int, over: Int = 1) -> Int {
  quotient(figure.numerator.mul_int(times), figure.denominator.mul_int(over)).to_int()
    else panic("too large")
}

// Returns the readers at or above each frequency, and then some zeros.
fn tails(readers: [Reader], deal: Deal) -> List<Fraction> {
  var sums = List.filled(deal.chances.size + 4, Fraction(0))
  for times, exactly in reverse formula.frequencies(readers, deal.chances) {
    sums[times] = plus(sums[times + 1], exactly).in_lowest_terms()
  }

  sums
}

fn expected_table(
  readers: [Reader],
  name: Str,
  deal: Deal,
  at_least: [Fraction],
  up_to: LastRow?,
) -> Text {
  size = deal.chances.size
  audience = readers.count(reader => reader.sent > 0)
  counts = at_least.map(figure => scaled(figure, 100))
  odds = at_least.map(figure => scaled(figure, 100 * 100, audience))
  var text = "{name}: {size.with_noun("placement", "placements")} for {places(deal.cents)}\n"
  text += "Times seen Readers Odds At least this often Odds\n"
  var readers_left = audience * 100, odds_left = 100 * 100
  for times in 0..=size {
    if up_to is some(last) and times > last { break }
    readers_left -= counts[times] - counts[times + 1]
    odds_left -= odds[times] - odds[times + 1]
    text += "{times} {places(counts[times] - counts[times + 1])} {places(odds[times] - odds[times + 1])}%"
    text += " {places(counts[times])} {places(odds[times])}%\n"
  }

  if up_to is some(last) and (readers_left > 0 or odds_left > 0) {
    how_often = if last == 1 { "once" } else { "{last} times" }
    text += "Readers who see it more than {how_often}: {places(readers_left)} ({places(odds_left)}%)\n"
  }

  reused = readers.count(reader => 0 < reader.sent < size)
  if reused > 0 {
    text += "Issues were reused for {reused.with_noun("reader", "readers")} sent fewer than {size}.\n"
  }

  text
}

fn expected_comparison(name: Str, deal: Deal, at_least: [Fraction]) -> Text {
  var sightings = Fraction(0)
  for figure in at_least[1..] { sightings = plus(sightings, figure) }
  reach = at_least[1]
  rate = if reach.numerator.is_zero() {
    "-"
  } else {
    doubled = reach.denominator.mul_int(2 * 1000 * deal.cents)
    cents = quotient(doubled.add(reach.numerator), reach.numerator.mul_int(2)).decimal()
    "{cents[..cents.size - 2]}.{cents[cents.size - 2..]}"
  }

  "{name} {places(deal.cents)} {places(scaled(sightings, 100))} {places(scaled(reach, 100))} {rate}\n"
}

fn expected_run(
  readers: [Reader],
  deals: [Deal],
  share: Share,
  times: GoalTimes,
  up_to: LastRow? = none,
) -> CommandResult {
  audience = readers.count(reader => reader.sent > 0)
  left_out = readers.size - audience
  var text = "Audience: {audience.with_noun("reader", "readers")} from a history of 52 issues\n"
  if left_out > 0 {
    text += "Left out: {left_out.with_noun("reader", "readers")} with no issues sent yet\n"
  }

  figures = deals.map(deal => tails(readers, deal))
  for at, deal in deals {
    text += "\n" + expected_table(readers, "P{at}", deal, figures[at], up_to)
  }

  text += "\nPackage Price Sightings Readers reached Per 1000 reached\n"
  for at, deal in deals { text += expected_comparison("P{at}", deal, figures[at]) }

  how_often = if times == 1 { "once" } else { "{times} times" }
  text += "\nGoal: seen at least {how_often} by {share}% of the audience on average\n"
  text += "Package Price Readers Meets the goal\n"
  var enough = List<Int>()
  for at, deal in deals {
    is_met = scaled(figures[at][times], 100, audience) >= share
    if is_met { enough.push(at) }
    text += "P{at} {places(deal.cents)} {places(scaled(figures[at][times], 100))} {if is_met { "yes" } else { "no" }}\n"
  }

  // Both sorts are stable, so price decides first, then readers, and then the order listed.
  enough.sort_with((a, b) => figures[b][times].is_below(figures[a][times]))
  enough.sort_by(at => deals[at].cents)
  best = enough.first()
    else return CommandResult { exit_code: 1, stdout: "{text}\nNo package meets the goal.\n" }
  text += "\nCheapest package that meets the goal: P{best} for {places(deals[best].cents)}\n"
  backed = formula.backed(readers, deals[best].chances, times)
  if scaled(backed, 100, audience) < share {
    figure = places(scaled(backed, 100))
    text += "Caution: it meets the goal only because issues were reused.\n"
    text += "Counting only readers who have opened at least {times} issues it gets {figure}.\n"
  }

  CommandResult { stdout: text }
}

fn real_run(
  readers: [Reader],
  deals: [Deal],
  share: Share,
  times: GoalTimes,
  up_to: LastRow? = none,
) -> CommandResult {
  option = up_to.map(last => " --up-to {last}") else ""
  options = "--goal {share}% --times {times}{option}"
  ran = run_on(history_file(readers), package_rows(deals), options: options)
  CommandResult { ..ran, stdout: without_layout(ran.stdout) }
}

test "the whole output is what the formula gives" (
  others: Readers,
  deals: Deals,
  share: Share,
  times: GoalTimes,
) with scenarios {
  readers = others + [Reader { sent: 3, opened: 2 }]
  with_tool(() => {
    expect real_run(readers, deals, share, times) == expected_run(readers, deals, share, times)
  })
}

test "the whole output with --up-to is what the formula gives" (
  others: Readers,
  deals: Deals,
  share: Share,
  times: GoalTimes,
  up_to: LastRow,
) with scenarios {
  readers = others + [Reader { sent: 3, opened: 2 }]
  with_tool(() => {
    expect real_run(readers, deals, share, times, up_to)
      == expected_run(readers, deals, share, times, up_to)
  })
}

// Few generated runs have a caution, since it takes a short record and a goal in a narrow range.
test "a young list's whole output, with any caution, is what the formula gives" with scenarios {
  readers = readers_of([(1, 1), (2, 1), (2, 2), (3, 2), (4, 3), (52, 1), (52, 52), (0, 0)])
  deals = [
    Deal { cents: 151, chances: [100, 90, 100, 100, 75] },
    Deal { cents: 150, chances: [80, 37.5, 100] },
  ]
  times = each(1..=3)
  with_tool(() => {
    var cautions = 0
    for share in 0..=100 by 5 {
      ran = real_run(readers, deals, share, times)
      expect ran == expected_run(readers, deals, share, times)
      if ran.stdout.contains("Caution") { cautions += 1 }
    }

    expect (cautions > 0) == (times > 1)
  })
}
