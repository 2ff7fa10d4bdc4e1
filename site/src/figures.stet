// Prints the rules' whole numbers in the units of a field notebook.
import ./rules/entry { Entry }
import ./rules/rounding { divide_rounded }

fn decimal(units: Int, places: Int) -> Text {
  scale = Int(10).pow(places)
  sign = if units < 0 { "−" } else { "" }
  "{sign}{units.abs() / scale}.{(units.abs() % scale).zero_pad(places)}"
}

pub fn meters(centimeters: Int) -> Text { decimal(centimeters, 2) }

pub fn span(from: Int, to: Int) -> Text { "{meters(from)}–{meters(to)}" }

pub fn meters_per_second(millimeters: Int) -> Text { decimal(millimeters, 3) }

pub fn cubic_meters(liters: Int) -> Text { decimal(liters, 3) }

pub fn percent(tenths: Int) -> Text { "{decimal(tenths, 1)}%" }

pub fn signed_percent(part: Int, whole: Int) -> Text {
  tenths = divide_rounded(1000 * part, whole)
  if tenths > 0 { "+{percent(tenths)}" } else { percent(tenths) }
}

pub fn stars(count: Int) -> Text { count.with_noun("star", "stars") }

pub fn minutes(seconds: Int) -> Text { "{seconds / 60}:{(seconds % 60).zero_pad(2)}" }

// How a finished entry turned out, as the logbook, its download and a repeat's debrief all give it.
pub data PrintedOutcome { true_flow: Text, error: Text, scatter: Text, cause: Text, stars: Int }

pub fn printed_outcome(entry: Entry) -> PrintedOutcome? {
  outcome = try entry.outcome
  PrintedOutcome {
    true_flow: cubic_meters(outcome.true_flow),
    error: signed_percent(entry.reported - outcome.true_flow, outcome.true_flow),
    scatter: percent(outcome.scatter),
    cause: outcome.cause.label,
    stars: outcome.stars,
  }
}

expect meters(5) == "0.05" and meters(1020) == "10.20"
expect cubic_meters(-7) == "−0.007" and meters_per_second(1200) == "1.200"
expect signed_percent(1, 16) == "+6.3%" and signed_percent(-1, 16) == "−6.3%"
expect signed_percent(-1, 9000) == "0.0%" and minutes(605) == "10:05"
