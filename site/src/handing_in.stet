// The logbook as the file that she hands in.
import csv
import ./figures { cubic_meters, printed_outcome }
import ./rules/entry { Entry }
import ./rules/logbook { Logbook }
import ./rules/reach { Reach }
import ./rules/sign_off { sign_off }

const header: List<Text> = [
  "entry", "date", "river", "number", "try", "counts", "seconds", "reported", "true", "error",
  "scatter", "cause", "stars", "result",
]

data Row { number: Int, cells: List<Text> }

pub fn logbook_csv(logbook: Logbook) -> Text {
  signing_entries = Reach.all.filter_map(reach => sign_off(logbook, reach)?.third.number)
  var rows = logbook.entries.map(entry => row_for(entry, logbook, signing_entries))
  for lost in logbook.unreadable() {
    for number in lost.from..lost.to { rows.push(unreadable_row(number)) }
  }

  rows.sort_by(row => row.number)
  var out = csv.Writer.for_programs(',', line_ending: :lf)
  out.write_row(header)
  for row in rows { out.write_row(row.cells) }
  out.take_text()
}

fn row_for(entry: Entry, logbook: Logbook, signing_entries: [Int]) -> Row {
  var cells: List<Text> = [
    "{entry.number}",
    "{entry.date}",
    entry.reach.title,
    "{entry.river_number}",
    if logbook.is_blind(entry) { "blind" } else { "repeat" },
    "{entry.counts}",
    "{entry.seconds}",
    bare(cubic_meters(entry.reported)),
  ]

  if printed_outcome(entry) is some(outcome) {
    cells.extend([
      bare(outcome.true_flow),
      bare(outcome.error),
      bare(outcome.scatter),
      outcome.cause,
      "{outcome.stars}",
      if signing_entries.has(entry.number) { "signed off" } else { "finished" },
    ])
  } else {
    cells.extend(["", "", "", "", "", "abandoned"])
  }

  Row { number: entry.number, cells }
}

fn unreadable_row(number: Int) -> Row {
  Row { number, cells: ["{number}"] + List.filled(header.size - 2, "") + ["unreadable"] }
}

// A figure as the page prints it, in the form that a spreadsheet reads as a number.
fn bare(figure: Str) -> Text { figure.replace("−", "-").replace("+", "").replace("%", "") }

expect bare("−0.4%") == "-0.4" and bare("+12.0%") == "12.0"
