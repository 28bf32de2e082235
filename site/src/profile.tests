import ./samples { fork, whole }

test "the stops are at their distances from the start" {
  expect stops(fork(), 5).map(stop => (Int(stop.point), stop.metres))
    == [(5, 0), (3, 8), (2, 28), (1, 58), (0, 98)]
}

test "a hose from a side branch spreads both ways from where the branch joins" {
  way = stops(fork(), 5)
  expect reached(fork(), way, reach.stretches(fork(), 4, whole([2, 3, 5]), 47)) == [(6, 50)]
  expect reached(fork(), way, reach.stretches(fork(), 4, whole([2]), 47)) == [(28, 50)]
  expect reached(fork(), way, []) == []
}
