// Lays out what the command prints.
import decimal
import printf
import unicode
import ./card { Slot, mix_name }
import ./findings { BestMix, Findings, Verdict }
import ./fraction { Fraction }
import ./goal { Goal }
import ./history { History }
import ./packages { Offer }
import ./rounding { round_shares }
import ./spread { Spread }

// How the table of each package's frequencies is written.
pub type Figures = rounded | exact

// Returns all that's printed. No package's table goes past the row for `up_to` times.
pub fn report(history: History, findings: Findings, figures: Figures, up_to: Int? = none) -> Text {
  offers = findings.offers
  var sections: List<Text> = [audience_section(history)]
  for offer in offers { sections.push(offer_section(history, offer, figures, up_to)) }
  sections.push(comparison(offers))
  if findings.verdict is some(verdict) {
    if verdict.best_mix is some(best) { sections.push(mix_section(best, verdict.goal, offers)) }
    sections.push(goal_section(verdict.goal, offers))
    sections.push(recommendation(verdict, offers))
  }

  sections.join("\n")
}

fn audience_section(history: History) -> Text {
  issues = history.issues.with_noun("issue", "issues")
  var text = "Audience: {count_readers(history.audience)}, from a history of {issues}\n"
  if history.left_out > 0 {
    text += "Left out: {count_readers(history.left_out)} with no issues sent yet\n"
  }

  text
}

fn offer_section(history: History, offer: Offer, figures: Figures, up_to: Int?) -> Text {
  size = offer.package.chances.size
  placements = size.with_noun("placement", "placements")
  var text = "{name_of(offer)}: {placements} for {price_of(offer)}\n"
  header: List<Text> = ["Times seen", "Readers", "Odds", "At least this often", "Odds"]
  rows = match figures {
    :rounded => rounded_rows(offer.exposures)
    :exact => exact_rows(offer.exposures)
  }

  last = min(up_to else size, size)
  text += unicode.format_table([header] + rows[..last + 1].map(row => row.cells()), [:right; 5])
  if last < size { text += remainder_line(last, rows[last + 1].at_least) }

  newcomers = history.sent_fewer_than(size)
  if newcomers > 0 {
    text += "Issues were reused for {count_readers(newcomers)} sent fewer than {size}.\n"
  }

  text
}

// Keeps a table that ends at `last` times adding up to the audience.
fn remainder_line(last: Int, remainder: Portion) -> Text {
  if remainder.is_zero { return "" }
  "Readers who see it more than {count_times(last)}: {remainder.readers} ({remainder.odds})\n"
}

// The readers who see a package just this many times, and those who see it at least that often.
data Row { times: Int, exactly: Portion, at_least: Portion }

fn Row.cells(self) -> List<Text> {
  ["{@times}", @exactly.readers, @exactly.odds, @at_least.readers, @at_least.odds]
}

// A part of the audience, as it's printed. `is_zero` is true if both figures are zero after any
// rounding.
data Portion { readers: Text, odds: Text, is_zero: Bool }

// Takes hundredths of a reader, and hundredths of a percent.
fn rounded_portion(readers: Int, odds: Int) -> Portion {
  Portion {
    readers: hundredths(readers),
    odds: "{hundredths(odds)}%",
    is_zero: readers == 0 and odds == 0,
  }
}

fn exact_portion(readers: Fraction, audience: Int) -> Portion {
  Portion {
    readers: readers.text(),
    odds: readers.divided_by(audience).text(),
    is_zero: readers.numerator.is_zero(),
  }
}

fn rounded_rows(exposures: Spread) -> List<Row> {
  readers = round_shares(exposures, exposures.readers * 100)
  odds = round_shares(exposures, 100 * 100)
  List.filled_by(readers.size, times => Row {
    times,
    exactly: rounded_portion(readers[times].exactly, odds[times].exactly),
    at_least: rounded_portion(readers[times].at_least, odds[times].at_least),
  })
}

fn exact_rows(exposures: Spread) -> List<Row> {
  List.filled_by(exposures.parts.size, times => Row {
    times,
    exactly: exact_portion(exposures.exactly(times), exposures.readers),
    at_least: exact_portion(exposures.at_least(times), exposures.readers),
  })
}

fn comparison(offers: [Offer]) -> Text {
  header: List<Text> = ["Package", "Price", "Sightings", "Readers reached", "Per 1,000 reached"]
  rows = offers.map(offer => comparison_row(offer))
  unicode.format_table([header] + rows, [:left, :right, :right, :right, :right])
}

fn comparison_row(offer: Offer) -> List<Text> {
  [
    name_of(offer),
    price_of(offer),
    offer.exposures.sightings().to_two_places(:down),
    offer.exposures.at_least(1).to_two_places(:down),
    offer.price_per_thousand().map(price => price.to_two_places(:half_up)) else "-",
  ]
}

fn mix_section(best: BestMix, goal: Goal, offers: [Offer]) -> Text {
  why = if goal.is_met_by(offers[best.listed_at]) {
    "the cheapest that meets the goal"
  } else {
    "the closest, since no mix meets the goal"
  }

  header: List<Text> = ["Slot", "Placements", "Each", "Cost"]
  rows = best.mix.chunks_by(at => at).map(run => slot_row(best.card.slots[run[0]], run.size))
  "{mix_name}: {why}\n" + unicode.format_table([header] + rows, [:left, :right, :right, :right])
}

fn slot_row(slot: Slot, placements: Size) -> List<Text> {
  [
    slot.name,
    placements.with_commas(),
    slot.price.text().with_commas(),
    (slot.price * placements).text().with_commas(),
  ]
}

fn goal_section(goal: Goal, offers: [Offer]) -> Text {
  who = match goal.target {
    :readers(count) => count_readers(count)
    :share(_) => "{goal.target} of the audience"
  }

  header: List<Text> = ["Package", "Price", "Readers", "Meets the goal"]
  rows = offers.map(offer => goal_row(goal, offer))
  "Goal: seen at least {count_times(goal.times)} by {who}, on average\n"
    + unicode.format_table([header] + rows, [:left, :right, :right])
}

fn goal_row(goal: Goal, offer: Offer) -> List<Text> {
  [
    name_of(offer),
    price_of(offer),
    offer.exposures.at_least(goal.times).to_two_places(:down),
    if goal.is_met_by(offer) { "yes" } else { "no" },
  ]
}

fn recommendation(verdict: Verdict, offers: [Offer]) -> Text {
  at = verdict.cheapest else return "No package meets the goal.\n"
  offer = offers[at]
  var text = "Cheapest package that meets the goal: {name_of(offer)}, for {price_of(offer)}\n"
  if verdict.caution is some(readers) { text += caution_lines(verdict.goal, readers) }
  text
}

fn caution_lines(goal: Goal, readers: Fraction) -> Text {
  figure = readers.to_two_places(:down)
  "Caution: it meets the goal only because issues were reused.\n"
    + "Counting only readers who have opened at least {goal.times} issues, it gets {figure}.\n"
}

fn hundredths(count: Int) -> Text { decimal.text(count, 2).with_commas() }

fn count_readers(count: Int) -> Text { count.with_noun("reader", "readers") }

fn count_times(count: Int) -> Text {
  if count == 1 { "once" } else { "{count} times" }
}

fn name_of(offer: Offer) -> Text { printf.replace_control_chars(offer.package.name) }

fn price_of(offer: Offer) -> Text { offer.package.price.text().with_commas() }
