test "a strip reaches halfway to each neighbor, however unevenly they're spaced" {
  strips =
    cut([Vertical { at: 80 }, Vertical { at: 110 }, Vertical { at: 400 }, Vertical { at: 500 }])
  expect strips.map(strip => (strip.from, strip.to))
    == [(80, 95), (95, 255), (255, 450), (450, 500)]
}

test "a strip's flow is its width by its depth by its speed" {
  // 1.5 m by 0.42 m by 0.333 m/s is 0.20979 cubic meters a second.
  vertical = Vertical { at: 200, depth: 42, speed: 333 }
  expect Strip { from: 100, to: 250, vertical }.flow() == 210
  expect Strip { from: 100, to: 250, vertical: Vertical { ..vertical, speed: -333 } }.flow() == -210
}
