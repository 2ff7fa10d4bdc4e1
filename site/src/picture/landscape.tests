import test_tabs { BrowserTab, css }
import ../driving { number_in, text_of }
import ../rules/channels { generate }
import ../rules/fixtures { crossing }
import ../rules/gauging { Move }
import ../rules/reach { Reach }

with test_tabs

fn without_motion(reach: Reach, number: Int, moves: [Move]) -> BrowserTab {
  tab = driving.resumed(reach, number, moves)
  tab.set_reduced_motion(true)
  tab
}

// `x` is where an arrow stands in the picture, and `length` is negative if it points upstream.
data Arrow { x: F64, length: F64 }

fn arrows(tab: BrowserTab) -> List<Arrow> {
  List.filled_by(tab.bounding_boxes(css(".arrow")).size, i => {
    selector = ":nth-child({i + 1} of .arrow)"
    (x1, y1) = (number_in(tab, selector, "x1"), number_in(tab, selector, "y1"))
    (x2, y2) = (number_in(tab, selector, "x2"), number_in(tab, selector, "y2"))
    length = ((x2 - x1).powi(2) + (y2 - y1).powi(2)).sqrt()

    // The picture looks upstream, so downstream is down.
    if y2 > y1 { Arrow { x: x2, length } } else { Arrow { x: x1, length: -length } }
  })
}

fn lengths_near(drawn: [Arrow], river: River, at: Int) -> List<F64> {
  drawn
    .filter(arrow => (frame.tape_at(river, arrow.x) - F64(at)).abs() <= 32.0)
    .map(arrow => arrow.length)
}

test "with reduced motion, still arrows show the eddy, the chute and the slower water" {
  tab = without_motion(:boulders, 77, [:stretch_tape])
  drawn = arrows(tab)
  [slow, eddy, chute] = [160, 400, 520].map(at => lengths_near(drawn, generate(:boulders, 77), at))
    else panic("there are three")
  expect not slow.is_empty() and not eddy.is_empty() and not chute.is_empty()
  expect eddy.all(length => length < 0.0)
  expect chute.all(fast => slow.all(length => 0.0 < length < fast))
}

test "on every kind of river, the arrows tell just what the foam does, right across the water" {
  set_time_limit(5m)
  reach = Reach.all[each(0..5)]
  river = generate(reach, 7)
  drawn = arrows(without_motion(reach, 7, []))
  for at in river.near_edge..=river.far_edge by 10 {
    expect not lengths_near(drawn, river, at).is_empty()
  }

  // The foam drifts no slower than 40 mm/s, so it doesn't tell slower speeds apart.
  speeds = drawn.map(arrow => river.surface_speed(frame.tape_at(river, arrow.x)))
  paces = speeds.map(speed => max(speed.abs(), 40.0))
  for i, arrow in drawn {
    expect (arrow.length < 0.0) == (speeds[i] < 0.0)
    for j, other in drawn {
      longer_by = arrow.length.abs() - other.length.abs()
      if paces[i] == paces[j] { expect longer_by.abs() < 0.001 }
      if paces[i] > paces[j] { expect longer_by > 0.0 }
    }
  }
}

test "the advice and the field guide speak of the foam or the arrows, whichever she's shown" {
  (is_reduced, shown, hidden) = each((false, "foam", "arrows"), (true, "arrows", "foam"))
  tab = driving.wading()
  tab.set_reduced_motion(is_reduced)
  expect tab.is_visible(css(".arrow")) == is_reduced and tab.is_visible(css(".fleck")) != is_reduced

  advice = text_of(tab, "#guidance")
  tab.click("Field guide")
  for words in [advice, text_of(tab, ".guide-notes p")] {
    expect words.contains(shown) and not words.contains(hidden)
  }
}

test "the arrows stay above the water as it rises" {
  // The river is up 11 cm.
  tab = without_motion(:storm, 1, crossing(List.filled(19, 500), [:middle], 60))
  surface = tab.bounding_boxes(css(".murk"))[0].y
  expect tab.bounding_boxes(css(".arrow")).all(box => box.y + box.height < surface)
}
