import test_tabs { open_tab }
import ./driving
import ./rules/fixtures { logbook_of }

test "with no entries, the download is the header alone" with test_tabs {
  file = driving.download(open_tab("/"))
  expect file.name == "logbook.csv"
  expect file.text()
    == "entry,date,river,number,try,counts,seconds,reported,true,error,scatter,cause,stars,result\n"
}

test "only the entry that earned each sign-off is marked with it" {
  logbook = logbook_of([
    (:run, 1, 3), (:run, 2, 3), (:bend, 1, 3), (:run, 3, 3), (:run, 4, 3), (:bend, 1, none),
    (:bend, 2, 3), (:bend, 3, 2),
  ])
  column = header.find("result") else panic("there's no such column")
  results = csv.rows(logbook_csv(logbook), ',').map(row => row[column])
  expect results.join(",")
    == "result,finished,finished,finished,signed off,finished,abandoned,finished,signed off"
}

test "every entry has a line in its place, whichever can't be read" (are_damaged: List<Bool>) {
  whole = logbook_of(List.filled(are_damaged.size, (Reach.run, 1, none)))
  numbers = whole.entries.map(entry => entry.number)
  lines = logbook_csv(fixtures.damaged(whole, numbers.filter(number => are_damaged[number - 1])))
    .lines()
    .map(line => "{line}")
  expect lines.size == 1 + numbers.size
  for number in numbers {
    expect lines[number].starts_with("{number},")
    expect (lines[number] == "{number},,,,,,,,,,,,,unreadable") == are_damaged[number - 1]
  }
}
