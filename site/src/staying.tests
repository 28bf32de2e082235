import ./samples { backup, covers, fork, free, then_missed }

// This rules out cover 2, which is on a main road.
const quiet = Filters { busiest: :quiet_road }

fn points(found: [Cover]) -> List<Int> { found.map(cover => Int(cover.point)) }

fn held(before: [Report], after: [Report], hose: Hose = 40, held_back: [Cover] = []) -> List<Int> {
  points(held_after_reports(fork(), covers, hose, quiet, held_back, before, after))
}

test "a cover with a tick or a jet stays, unless it's held back" {
  reports = then_missed([backup(5), free(4)], 2, 5)
  expect points(among(covers, reports, [])) == [2, 4]
  expect points(among(covers, reports, covers[1..2])) == [4]
  expect points(among(covers, [], covers)) == []
}

test "a tick or a jet that would add a filtered-out cover holds it back" {
  expect held([backup(5)], [backup(5), free(2)]) == [2]
  expect held([backup(5)], then_missed([backup(5)], 2, 5)) == [2]
}

test "a cover isn't held back if the filters allow it, or if it was up already" {
  expect held([backup(5)], [backup(5), free(1)]) == []
  expect held([backup(5), free(2)], [backup(5), backup(2)]) == []
  expect held([backup(5), free(2)], then_missed([backup(5), free(2)], 2, 5)) == []
}

test "a cover isn't held back up to the first backup" {
  expect held([], [free(2)]) == [] and held([free(4)], [free(4), backup(2)]) == []
}

test "a cover isn't held back by a report that leaves it out of reach" {
  expect held([backup(5)], then_missed([backup(5)], 2, 10), hose: 10) == []
  expect held([backup(5), backup(3), free(3)], [backup(5), backup(3), free(3), free(2)]) == []
}

test "a cover is held back until its last report goes, or the filters allow it" {
  (both, second) = (then_missed([backup(5), free(2)], 2, 5), covers[1..2])
  expect held(both, [backup(5), free(2)], held_back: second) == [2]
  expect held([backup(5), free(2)], [backup(5)], held_back: second) == []
  expect points(held_after_filters(second, quiet)) == [2]
  expect points(held_after_filters(second, Filters { deepest_cm: 300 })) == []
}
