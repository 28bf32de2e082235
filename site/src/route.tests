import ./samples { fork }

test "a route goes with the flow or against it" {
  expect between(fork(), 5, 1) == Route { points: [5, 3, 2, 1], metres: 58 }
  expect between(fork(), 1, 5) == Route { points: [1, 2, 3, 5], metres: 58 }
  expect between(fork(), 3, 3) == Route { points: [3], metres: 0 }
}

test "a route between branches goes round by their junction" {
  expect between(fork(), 6, 7) == Route { points: [6, 3, 2, 4, 7], metres: 56 }
}
