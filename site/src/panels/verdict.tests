import test_tabs { BrowserTab, css }
import ../driving { resumed, text_of }
import ../rules/fixtures { even_crossing }
import ../rules/gauging { Move }
import ../rules/reach { Reach }

with test_tabs

fn finished(reach: Reach, number: Int, moves: [Move]) -> BrowserTab {
  resumed(reach, number, moves + [Move.finish])
}

fn stars(tab: BrowserTab) -> Int { tab.count(css("#verdict .earned")) }

test "hurried counts whose errors cancel don't earn the third star" {
  tab = finished(:run, 4, even_crossing(140, 1050, 70, 10))
  expect text_of(tab, "#verdict dd").starts_with("3.256")
  expect text_of(tab, "[role=tab]:nth-child(3) b") == "+0.8%"
  expect stars(tab) == 2
}
