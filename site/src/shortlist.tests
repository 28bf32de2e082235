import ./samples { covers, fork, whole }

fn listed(hose: Hose, filters: Filters, staying: [Cover] = []) -> List<Int> {
  shortlist(fork(), covers, whole([2, 3]), hose, filters, staying)
    .map(candidate => Int(candidate.cover.point))
}

test "the covers that reach the most come first, and the easier of two that tie" {
  found = shortlist(fork(), covers, whole([2, 3]), 40, Filters {}, [])
  expect found.map(it => (Int(it.cover.point), it.metres, it.longest_run()))
    == [(2, 50, 30), (1, 40, 40), (3, 40, 40), (4, 30, 40)]
}

test "only the suspect parts of a pipe count" {
  parts = [Span { pipe: 2, from: 20, to: 27 }, Span { pipe: 2, from: 5, to: 10 }]
  found = shortlist(fork(), covers, parts, 22, Filters {}, [])
  expect found.map(it => (Int(it.cover.point), it.metres, it.away())) == [(1, 9, 3), (2, 7, 5)]
}

test "a cover that's out of reach isn't listed" {
  expect listed(25, Filters {}) == [2, 1, 3]
  expect listed(0, Filters {}) == []
}

test "each filter takes out its own covers, and a cover just at a limit stays" {
  expect listed(40, Filters { deepest_cm: 300 }) == [2, 3, 4]
  expect listed(40, Filters { deepest_cm: 299 }) == [3, 4]
  expect listed(40, Filters { busiest: :quiet_road }) == [1, 3, 4]
  expect listed(40, Filters { busiest: :off_road }) == [3, 4]
  expect listed(40, Filters { allows_private: false }) == [2, 1, 4]
}

test "a cover that's staying keeps its place whatever the filters, while it's in reach" {
  strict = Filters { deepest_cm: 180, busiest: :off_road, allows_private: false }
  expect listed(40, strict, staying: covers[1..3]) == [2, 3, 4]
  expect listed(40, strict, staying: covers) == listed(40, Filters {})
  expect listed(25, strict, staying: covers[2..]) == [3]
}

test "every objection to a cover is given" {
  strict = Filters { deepest_cm: 180, busiest: :off_road, allows_private: false }
  expect objections(covers[1], strict) == [:too_deep, :too_busy]
  expect objections(covers[2], strict) == [:too_deep, :private_land]
}

fn least_hose(
  network: Sewer,
  pipes: [Size],
  filters: Filters,
  staying: [Cover] = [],
) -> (Int, Int)? {
  suspects = pipes.map(pipe => network.whole(pipe))
  best = try with_least_hose(network, covers, [], suspects, filters, staying)
  (Int(best.cover.point), best.longest_run())
}

test "the least hose is from the middle of the suspects, if the filters allow" {
  expect least_hose(fork(), [2, 3], Filters {}) == some((2, 30))
  expect least_hose(fork(), [2, 3], Filters { deepest_cm: 150 }) == some((4, 55))
  expect least_hose(fork(), [2, 3], Filters { deepest_cm: 100 }) is none
  expect least_hose(fork(), [], Filters {}) is none
}

test "the least hose can be from a cover that's staying" {
  expect least_hose(fork(), [2, 3], Filters { deepest_cm: 100 }, staying: covers[1..2])
    == some((2, 30))
}

test "no hose is suggested for a pipe that's longer than any hose" {
  var network = fork()
  network.add(3, 999)
  network.add(3, 1000)
  expect least_hose(network, [8], Filters {}) == some((3, 999))
  expect least_hose(network, [9], Filters {}) is none
}
