// The logbook as the trainee sees it, with the newest entry first.
import browser
import fields
import icons { Icon }
import locale
import extra/data_table { Query, column }
import ../archive
import ../figures { cubic_meters, minutes, printed_outcome }
import ../handing_in { logbook_csv }
import ../rules/entry { Entry }
import ../rules/logbook { Logbook }
import ../screen
import ./standing { Standings }
import ./verdict { Stars }

const entries_per_page = 25

data Row {
  number: Int,
  date: Text,
  river: Text,
  kind_of_try: Text,
  counts: Int,
  worked: Text,
  reported: Text,
  true_flow: Text = "",
  error: Text = "",
  scatter: Text = "",
  cause: Text = "",
  stars: Int? = none,
}

Row is fields.Fields

fn row_for(entry: Entry, logbook: Logbook) -> Row {
  row = Row {
    number: entry.number,
    date: locale.date(entry.date),
    river: "{entry.reach.title} No. {entry.river_number}",
    kind_of_try: if logbook.is_blind(entry) { "Blind" } else { "Repeat" },
    counts: entry.counts,
    worked: minutes(entry.seconds),
    reported: cubic_meters(entry.reported),
  }

  outcome = printed_outcome(entry) else return row
  Row {
    ..row,
    true_flow: outcome.true_flow,
    error: outcome.error,
    scatter: outcome.scatter,
    cause: outcome.cause,
    stars: outcome.stars,
  }
}

pub view LogbookPage(from_entry: Int?) {
  <section id="logbook" class="paper panel logbook" aria-label="Your logbook" tabindex="-1">
    <header>
      <h2>"Logbook"</h2>
      <button on.click={Files.download(File([logbook_csv(archive.logbook)], "logbook.csv"))}>
        <Icon name={icons.download}/>"Download the logbook"
      </button>
      <button class="primary" on.click={screen.show_river()}>"Back to your gauging"</button>
    </header>
    <Missing/>
    <Standings/>
    if archive.logbook.entries.is_empty() {
      <p class="muted">
        "There are no entries yet. Each gauging that you finish or abandon makes one."
      </p>
    } else {
      <Entries logbook={archive.logbook} from_entry={from_entry}/>
    }
  </section>
}

view Missing() {
  live missing = archive.logbook.unreadable().sum(lost => lost.to - lost.from)

  if @missing > 0 {
    <p class="alert warning">
      <Icon name={icons.triangle_alert}/>
      "This browser couldn't read {@missing.with_noun("entry", "entries")}. Reloading may help. "
      "While an entry can't be read, it breaks any run of blind tries that it lies within, on every kind of river."
    </p>
  }
}

fn first_query(logbook: Logbook, from_entry: Int?) -> Query {
  newer = if from_entry is some(number) {
    logbook.entries.count(entry => entry.number > number)
  } else {
    0
  }

  Query { page: newer / entries_per_page + 1, page_size: entries_per_page }
}

view Entries(logbook: Logbook, from_entry: Int?) {
  var query = first_query(logbook, from_entry)

  live rows = logbook.entries.reversed().map(entry => row_for(entry, logbook))
  live columns = [
    column("number", "Entry", sortable: false),
    column("date", "Date", sortable: false),
    column("river", "River", sortable: false),
    column("kind_of_try", "Try", sortable: false),
    column("counts", "Counts", sortable: false, numeric: true),
    column("worked", "Time", sortable: false, numeric: true),
    column("reported", "Total, m³/s", sortable: false, numeric: true),
    column("true_flow", "True, m³/s", sortable: false, numeric: true),
    column("error", "Error", sortable: false, numeric: true),
    column("scatter", "Scatter", sortable: false, numeric: true),
    column("cause", "Largest cause", sortable: false),
    column("stars", "Result", sortable: false),
  ]
  live table =
    data_table.table(@rows, row => "{row.number}", @columns, @query, on.query: @query = value)

  <data_table.Table table={@table} label="Entries" cards={false}>
    view cell(row, field) {
      match field {
        "number" => {
          <button id="entry-{row.number}" class="link" on.click={screen.show_entry(row.number)}>
            "Entry {row.number}"
          </button>
        }
        "stars" => if row.stars is some(stars) { <Stars count={stars}/> } else { "Abandoned" }
        else => "{@table.cell_text(row, field)}"
      }
    }
  </data_table.Table>
  if logbook.entries.size > entries_per_page { <data_table.Footer table={@table}/> }
}
