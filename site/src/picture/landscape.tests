import test_tabs { BrowserTab, css, wait }
import ../driving { number_in, text_of }
import ../rules/channels { generate }
import ../rules/gauging { Move }
import ../rules/reach { Reach }

with test_tabs

fn without_motion(reach: Reach, number: Int, moves: [Move]) -> BrowserTab {
  tab = driving.resumed(reach, number, moves)
  tab.set_reduced_motion(true)
  tab
}

// `x` is where an arrow stands in the picture, and `length` is negative if it points upstream.
data Arrow { x: F64, length: F64 }

fn arrows(tab: BrowserTab) -> List<Arrow> {
  List.filled_by(tab.bounding_boxes(css(".arrow")).size, i => {
    selector = ":nth-child({i + 1} of .arrow)"
    (x1, y1) = (number_in(tab, selector, "x1"), number_in(tab, selector, "y1"))
    (x2, y2) = (number_in(tab, selector, "x2"), number_in(tab, selector, "y2"))
    length = ((x2 - x1).powi(2) + (y2 - y1).powi(2)).sqrt()

    // The picture looks upstream, so downstream is down.
    if y2 > y1 { Arrow { x: x2, length } } else { Arrow { x: x1, length: -length } }
  })
}

fn lengths_near(drawn: [Arrow], river: River, at: Int) -> List<F64> {
  drawn
    .filter(arrow => (frame.tape_at(river, arrow.x) - F64(at)).abs() <= 32.0)
    .map(arrow => arrow.length)
}

test "with reduced motion, still arrows show the eddy, the chute and the slower water" {
  tab = without_motion(:boulders, 77, [:stretch_tape])
  drawn = arrows(tab)
  [slow, eddy, chute] = [160, 400, 520].map(at => lengths_near(drawn, generate(:boulders, 77), at))
    else panic("there are three")
  expect not slow.is_empty() and not eddy.is_empty() and not chute.is_empty()
  expect eddy.all(length => length < 0.0)
  expect chute.all(fast => slow.all(length => 0.0 < length < fast))
}
