// Reads the notebook's and the logbook's tables, by the names of their columns.
import test_tabs { BrowserTab, css }
import ./driving { in_logbook }

// Each table's columns are listed from left to right.
pub type NotebookColumn = station | turns | strip | width | depth | speed | flow | share | note

pub type LogbookColumn =
  | entry
  | date
  | river
  | kind_of_try
  | counts
  | worked
  | reported
  | true_flow
  | error
  | scatter
  | cause
  | stars

// The notebook's first line is the near edge's, which is line 1.
pub type Lines = all | between_edges | flagged | line(number: Int)

// The selector for a row's cell in this column.
pub fn cell(column: NotebookColumn) -> Text { ":nth-child({Int(column) + 1})" }

// The cells come a line at a time, and from left to right.
pub fn notebook_cells(
  tab: BrowserTab,
  columns: [NotebookColumn],
  lines: Lines = :all,
) -> List<Text> {
  rows: Text = match lines {
    :all => "tr"
    :between_edges => "tr:not(:first-child, :last-child)"
    :flagged => "tr:has(.note .flagged)"
    :line(number) => "tr:nth-child({number})"
  }

  tab.texts(css("tbody {rows} > :is({columns.map(cell).join(", ")})"))
}

// Opens the logbook, reads a column from the newest entry down, and goes back.
pub fn logbook_cells(tab: BrowserTab, column: LogbookColumn) -> List<Text> {
  in_logbook(tab, "tbody tr > :nth-child({Int(column) + 1})")
}
