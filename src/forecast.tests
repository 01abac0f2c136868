import ./formula
import ./fraction { Fraction }
import ./history { Mark }
import ./readers { Reader, Readers, history_of, history_of_marks, readers_of, weeks }

const issues = 4

type Record = [Mark; 4]

table Chance | quarters: Int | percent: Percent {
  zero       | 0             | 0
  low        | 1             | 25
  half       | 2             | 50
  high       | 3             | 75
  sure       | 4             | 100
}

type Package = List<Chance> where it.size <= issues

fn exposures_of(records: [Record], chances: [Chance]) -> Spread {
  history = history_of_marks(records.map(record => copy record[..]), issues)
  Forecaster(history, issues).exposures(chances.map(chance => chance.percent))
}

fn texts(spread: Spread) -> List<Text> {
  List.filled_by(spread.parts.size, times => spread.exactly(times).text())
}

// Every order in which the issues could be drawn.
fn shuffles(marks: [Mark]) -> List<List<Mark>> {
  if marks.is_empty() { return [[]] }
  var all = List<List<Mark>>()
  for index in 0..marks.size {
    var others = copy marks
    first = others.remove(index)
    for rest in shuffles(others) { all.push(rest + [first]) }
  }

  all
}

// Every way to draw at least `count` issues, starting again whenever they've all been used.
fn deals(sent: [Mark], count: Int) -> List<List<Mark>> {
  if count <= 0 { return [[]] }
  shuffles(sent).flat_map(first => deals(sent, count - sent.size).map(rest => first + rest))
}

// A slow model, which plays out every draw of issues and every way of noticing the placements, for
// one reader at a time. Where there are issues enough, each placement simply has its own.
fn model(records: [Record], chances: [Chance]) -> List<Text> {
  all_deals = 72  // a multiple of how many deals any reader has: 1, 2, 4, 6, 24 or 36
  var ways = List.filled(chances.size + 1, 0)
  for record in records {
    sent = record.filter(mark => mark != :not_sent)
    if sent.is_empty() { continue }
    possible = deals(sent, chances.size)
    for deal in possible {
      for noticed in 0..(1 << chances.size) {
        var weight = all_deals / possible.size, seen = 0, used = 0
        for placement, chance in chances {
          is_noticed = ((noticed >> placement) & 1) == 1
          weight *= if is_noticed { chance.quarters } else { 4 - chance.quarters }
          if is_noticed and deal[used] == :opened { seen += 1 }
          if is_noticed or chances.size <= sent.size { used += 1 }
        }

        ways[seen] += weight
      }
    }
  }

  ways.map(count => Fraction(count, all_deals * 4.pow(chances.size)).text())
}

test "the forecast is what playing out every case gives" (records: List<Record>, package: Package) {
  expect texts(exposures_of(records, package)) == model(records, package)
}

test "the forecast is what playing out gives, for every possible reader of four issues" {
  record = [each(Mark.all), each(Mark.all), each(Mark.all), each(Mark.all)]
  package: Package = [:high, :low, :sure, :half]
  for size in 0..=issues {
    expect texts(exposures_of([record], package[..size])) == model([record], package[..size])
  }
}

test "a loyal reader is reached once, and not four times" {
  spread = exposures_of([[:opened, :opened, :opened, :opened]], [:sure, :sure, :sure, :sure])
  expect texts(spread) == ["0", "0", "0", "0", "1"]
  expect spread.at_least(1).text() == "1"
}

test "issues are distinct, so the one that a reader opened isn't drawn twice" {
  spread = exposures_of([[:opened, :ignored, :ignored, :ignored]], [:sure, :sure])
  expect texts(spread) == ["1/2", "1/2", "0"]
}

test "a new subscriber keeps their own open rate in a package that's longer than their record" {
  spread = exposures_of([[:not_sent, :not_sent, :opened, :ignored]], [:sure, :sure, :sure])
  expect texts(spread) == ["0", "1/2", "1/2", "0"]
}

test "one more placement, anywhere, never lowers the readers at or above any frequency" (
  records: List<Record>,
  package: Package,
) {
  whole = exposures_of(records, package)
  for index in 0..package.size {
    var fewer = copy package
    _ = fewer.remove(index)
    without = exposures_of(records, fewer)
    for times in 0..=issues {
      expect not whole.at_least(times).is_below(without.at_least(times))
    }
  }
}

test "sightings average the open rate times the chances, in numbers too large for an Int" {
  sent = each(1, 7, 39, 40, 90)
  opened = sent * 2 / 3
  marks = List.filled_by(90, i => if i < opened {
    Mark.opened
  } else if i < sent {
    :ignored
  } else {
    :not_sent
  })

  history = history_of_marks([marks], 90)
  chance: Percent = 37.1
  spread = Forecaster(history, 40).exposures(List.filled(40, chance))
  expect spread.sightings().text() == Fraction(opened * 40 * 371, sent * 1000).text()
}

// Longer histories have too many draws to play out, so they're compared with the textbook formula.
type Chances = List<Percent> where it.size <= 10

fn long_exposures(readers: [Reader], chances: [Percent]) -> Spread {
  Forecaster(history_of(readers, weeks), chances.size).exposures(chances)
}

fn by_formula(readers: [Reader], chances: [Percent]) -> List<Text> {
  formula.frequencies(readers, chances).map(expected => expected.text())
}

test "up to a year's forecast is what the formula gives" (readers: Readers, chances: Chances) {
  expect texts(long_exposures(readers, chances)) == by_formula(readers, chances)
}

// Some were sent as many issues as each other, and some have theirs reused once or many times.
fn mixed_readers() -> List<Reader> {
  readers_of([
    (52, 17),
    (7, 3),
    (52, 40),
    (23, 22),
    (52, 17),
    (24, 1),
    (1, 1),
    (7, 0),
    (0, 0),
    (12, 5),
  ])
}

fn mixed_chances() -> List<Percent> {
  pattern: List<Percent> = [37.5, 100, 0.1, 80, 0, 33.3333333333333333]
  List.filled_by(24, index => pattern[index % pattern.size])
}

test "a long package's forecast is what the formula gives" {
  expect texts(long_exposures(mixed_readers(), mixed_chances()))
    == by_formula(mixed_readers(), mixed_chances())
}

test "issues from before everyone subscribed change nothing" (
  readers: Readers,
  chances: Chances,
  earlier: u8,
) {
  longer = Forecaster(history_of(readers, weeks + earlier), chances.size + 2)
  expect texts(longer.exposures(chances)) == texts(long_exposures(readers, chances))
}

fn each_placement_helps(readers: [Reader], chances: [Percent]) -> Bool {
  forecaster = Forecaster(history_of(readers, weeks), chances.size)
  whole = forecaster.exposures(chances)
  for index in 0..chances.size {
    without = forecaster.exposures(chances[..index] + chances[index + 1..])
    for times in 0..=chances.size {
      if whole.at_least(times).is_below(without.at_least(times)) { return false }
    }
  }

  true
}

test "in a long history too, one more placement lowers no figure" (
  readers: Readers,
  chances: Chances,
) {
  expect each_placement_helps(readers, chances)
}

test "the placement that first makes a reader's issues be reused lowers no figure" {
  sent = each(5..=9)
  reader = Reader { sent, opened: each(0..=sent) }
  expect each_placement_helps([reader], mixed_chances()[..sent + 1])
}
